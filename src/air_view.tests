import ./plans { Plan }

test "the flows that are shown add up to each room's totals" (plan: Plan, day: Day) {
  view = AirView(plan.controls(), day)
  for RoomAir { room, in_m3_h, out_m3_h } in view.rooms {
    inward = view.flows.filter(flow => flow.to == room)
    outward = view.flows.filter(flow => flow.from == room)
    expect in_m3_h == inward.sum(flow => flow.m3_h) + outward.sum(flow => flow.back_m3_h)
    expect out_m3_h == outward.sum(flow => flow.m3_h) + inward.sum(flow => flow.back_m3_h)
    expect in_m3_h == out_m3_h
  }

  expect view.flows.all(flow => flow.m3_h >= flow.back_m3_h)
}

test "each stream is shown at the opening that it passes through" (plan: Plan, day: Day) {
  flows = AirView(plan.controls(), day).flows
  streams = ventilation.ventilate(plan.controls(), factory.wind_on(day)).air.streams
  for opening in Opening.all {
    expect flows.filter(it => it.through == opening).sum(it => it.m3_h + it.back_m3_h)
      == streams.filter(it => it.through == opening).sum(it => it.flow)
  }
}

// figures/shifts.py works out what the hoods catch.
test "the view has the day's wind, and what each hood catches in it" {
  figures: List<(Day, Side?, [Int; 3])> = [
    (16, :south, [43, 86, 57]),
    (12, :north, [42, 82, 56]),
    (8, :east, [44, 82, 56]),
    (19, :west, [43, 82, 53]),
    (10, none, [43, 83, 57]),
  ]

  (day, wind, percents) = each(figures)
  view = AirView(plans.fitted().controls(), day)
  expect view.day == day and view.wind_from == wind
  expect view.hoods.map(hood => (hood.machine, hood.capture_percent))
    == [(:rip_saw, percents[0]), (:trimmer, percents[1]), (:belt_sander, percents[2])]
}
