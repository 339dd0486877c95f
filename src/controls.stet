// What a player can do about dust: buy hoods, set fans and prop doors.
import json { Json }
import server/store
import ./factory { Door, Machine, Space }
import ./refusal { Refusal }

pub const budget = 3_000
pub const max_fans = 2

// A hood blows outdoors. `flow` is its m³ an hour with no pressure across it, and `capture` is the
// most that it catches, in percent.
pub table Hood | price: Int | flow: Int | capture: Int {
  arm          | 600        | 400       | 60
  booth        | 1_500      | 900       | 95
}

pub Hood is Json

pub table Speed | flow: Int {
  low           | 700
  high          | 1_800
}

pub Speed is Json

// A fan sits in a room's window, or in the hatch beside a door between two rooms.
pub data Fan is Json { from: Space, to: Space, speed: Speed }

fn Fan.joins(self, a: Space, b: Space) -> Bool { (@from, @to) == (a, b) or (@from, @to) == (b, a) }

fn Fan.has_opening(self) -> Bool {
  factory.rooms.any(room => @joins(room, :outdoors))
    or Door.all.any(door => @joins(door.from, door.to))
}

pub type Controls {
  pub readonly hoods: Map<Machine, Hood> = Map(),
  pub readonly fans: List<Fan> = [],
  pub readonly propped: Set<Door> = Set(),
}
  claim @hoods.values().sum(hood => hood.price) <= budget
  claim @fans.size <= max_fans

pub Controls is store.Row

pub fn Controls.new() -> Controls {
  claim result.hoods.is_empty() and result.fans.is_empty() and result.propped.is_empty()

  Controls {}
}

// An upgrade costs the difference, so what's been spent is the price of the hoods that are fitted.
pub fn Controls.money_left(self) -> Int {
  claim result >= 0 and result + @hoods.values().sum(hood => hood.price) == 3_000

  budget - @hoods.values().sum(hood => hood.price)
}

// The hood has to be at least as good as the one that's there, and the difference affordable.
pub spec fn Controls.can_buy(self, machine: Machine, hood: Hood) -> Bool {
  0 <= hood.price - (@hoods.get(machine)?.price else 0) <= @money_left()
}

// Asking for the hood that's already there costs nothing, so a request can be repeated safely.
pub fn Controls.buy_hood(edit self, machine: Machine, hood: Hood) {
  spec to_pay = hood.price - ((old @hoods).get(machine)?.price else 0)
  claim succeeds == (old self).can_buy(machine, hood)
  claim if succeeds {
    @hoods.get(machine) == hood and @money_left() == (old self).money_left() - to_pay
  }

  claim if fails { identical(self, old self) }

  cost = hood.price - (@hoods.get(machine)?.price else 0)
  if cost < 0 { fail Refusal.hood_is_fixed }
  if cost > @money_left() { fail Refusal.over_budget }
  @hoods[machine] = hood
}

// Whether there are at most two fans, each in a window or beside a door, and no two in one place.
pub spec fn can_place(fans: [Fan]) -> Bool {
  fans.size <= 2
    and (every fan in fans { is_window_or_hatch(fan.from, fan.to) })
    and not (fans is [a, b]
      and (a.from == b.from and a.to == b.to or a.from == b.to and a.to == b.from))
}

spec fn is_window_or_hatch(a: Space, b: Space) -> Bool {
  (a is :outdoors) != (b is :outdoors) or any door in Door.all {
    door.from == a and door.to == b or door.from == b and door.to == a
  }
}

pub fn Controls.set_fans(edit self, take fans: List<Fan>) {
  claim succeeds == can_place(old fans)

  if fans.size > max_fans { fail Refusal.too_many_fans }
  for fan in fans {
    if not fan.has_opening() { fail Refusal.no_opening }
    if fans.count(other => other.joins(fan.from, fan.to)) > 1 { fail Refusal.opening_taken }
  }

  @fans = fans
}

// Every other door swings shut.
pub fn Controls.prop_doors(edit self, doors: [Door]) { @propped = Set.of(doors) }
