test "the budget buys a booth and two arms, or two booths" {
  var controls = Controls()
  controls.buy_hood(:rip_saw, :booth)
  var other_way = copy controls
  for machine in [Machine.router, :chipper] { controls.buy_hood(machine, :arm) }
  expect controls.buy_hood(:trimmer, :arm) fails :over_budget
  expect controls.buy_hood(:router, :booth) fails :over_budget

  other_way.buy_hood(:router, :booth)
  expect other_way.money_left() == 0
}

test "an upgrade costs the difference, a repeat is free, and there's no going back" {
  var controls = Controls()
  controls.buy_hood(:router, :arm)
  expect controls.money_left() == 2_400
  for _ in 0..2 { controls.buy_hood(:router, :booth) }
  expect controls.money_left() == 1_500
  expect controls.buy_hood(:router, :arm) fails :hood_is_fixed
}

fn fan(from: Space, to: Space) -> Fan { Fan { from, to, speed: :low } }

test "each of the two fans needs a window or a hatch to itself" {
  var controls = Controls()
  fans: List<Fan> = [fan(:mill, :outdoors), fan(:assembly, :mill)]
  controls.set_fans(fans)
  expect controls.set_fans(fans + [fan(:store, :mill)]) fails :too_many_fans
  expect controls.set_fans([fan(:office, :sanding)]) fails :no_opening
  expect controls.set_fans([fan(:mill, :mill)]) fails :no_opening
  expect controls.set_fans([fan(:outdoors, :outdoors)]) fails :no_opening
  expect controls.set_fans([fan(:mill, :store), fan(:store, :mill)]) fails :opening_taken
  expect controls.fans == fans
}
