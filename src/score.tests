import ./exposure { Exposure, Intake }

// A shift on which each worker breathed this many µg/m³. As in a real one, no intake is 0.
pub fn shift_of(levels: [Size; 8]) -> Shift {
  var exposures = [Exposure { intakes: [] }; 8]
  for at, level in levels {
    if level > 0 {
      exposures[at].intakes.push(Intake { machine: :router, route: :close_up, level })
    }
  }

  Shift { sampled: [], exposures }
}

fn steady_month(levels: [Size; 8]) -> Score { Score(List.filled(20, shift_of(levels))) }

expect [0, 1_500, 3_000, 3_001, 6_000, 90_000].map(level => points_for(level))
  == [100, 80, 50, 49, 20, 0]

test "a good average can't hide one dusty job" {
  lopsided = steady_month([0, 0, 0, 6_000, 0, 0, 0, 0])
  expect lopsided.worst == :dev and lopsided.points == 20
  expect steady_month([6_000; 8]).points == 20 and steady_month([1_500; 8]).points == 80
}

test "a tie names the first worker on the rota" {
  expect steady_month([0, 9, 9, 0, 0, 0, 0, 9]).worst == :ben
}

test "one bad day counts for a twentieth" {
  month = List.filled(19, shift_of([0; 8])) + [shift_of([0, 0, 60_000, 0, 0, 0, 0, 0])]
  expect Score(month).averages[2] == 3_000
}

test "the last week is days 16 to 20, and exactly the limit isn't over it" {
  day = each(1..=20)
  var month = List.filled(20, shift_of([3_000; 8]))
  expect over_limit_in_last_week(month).is_empty()

  month[day - 1] = shift_of([0, 0, 3_001, 0, 0, 0, 0, 0])
  expect over_limit_in_last_week(month) == if day >= 16 { [:cleo] } else { [] }
}

test "those who were over the limit are listed once each, in the handbook's order" {
  var month = List.filled(20, shift_of([0; 8]))
  month[15] = shift_of([0, 0, 0, 0, 0, 0, 0, 9_000])
  month[19] = shift_of([4_000, 0, 0, 0, 0, 0, 0, 9_000])
  expect over_limit_in_last_week(month) == [:ada, :hana]
}
