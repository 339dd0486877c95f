import ./conditions { Deal, Seed }
import ./controls { Fan }
import ./plans { Plan, Roster }

test "a shift's average, worked by hand" {
  // The store has 800 µg/m³ and the mill has 8,000 all day. The saw gives off 900 mg an hour.
  plume = Plume { machine: :rip_saw, escaped: [900_000; 8], haze: [[800, 8_000, 5, 5, 5, 0]; 8] }
  tasks: [Task; 8] = [:saw, :saw, :stack, :rout, :rest, :stock, :stock, :chip]
  expect breathe(plume, tasks, 120).map(intake => (intake.route, intake.level))
    == [(:close_up, 300), (:same_room, 4_000), (:other_room, 300)]
}

test "someone who has left before the dust comes meets none of it" {
  var plume = Plume { machine: :rip_saw, escaped: [0; 8], haze: [[0; 6]; 8] }
  plume.escaped[1] = 900_000
  plume.haze[1][1] = 8_000
  tasks: [Task; 8] = [:saw, :desk, :saw, :saw, :saw, :saw, :saw, :saw]
  expect breathe(plume, tasks, 100).all(intake => intake.level == 0)
}

// What a worker takes in from a machine on day 3, which is a calm Wednesday.
fn taken_in(worker: Worker, machine: Machine, plan: Plan) -> Int {
  exposure = simulate_shift(Deal(1).conditions(), plan.controls(), 3)[Int(worker)]
  exposure.intakes.filter(intake => intake.machine == machine).sum(intake => intake.level)
}

test "the clerk breathes the trimmer's dust only if air brings it to her" {
  expect taken_in(:hana, :trimmer, Plan {}) == 0
  expect taken_in(:hana, :trimmer, Plan { propped: [:office_assembly] }) > 0
}

test "blowing a room's dust indoors helps one worker at another's cost" {
  indoors = Plan { fans: [Fan { from: :mill, to: :assembly, speed: :high }] }
  expect taken_in(:ada, :rip_saw, indoors) < taken_in(:ada, :rip_saw, Plan {})
  expect taken_in(:eli, :rip_saw, indoors) > taken_in(:eli, :rip_saw, Plan {}) + 100
}

test "a booth protects its worker better than an arm, and an arm better than nothing" {
  (booth, arm) = (Plan { hoods: [(:rip_saw, :booth)] }, Plan { hoods: [(:rip_saw, :arm)] })
  expect taken_in(:ada, :rip_saw, booth)
    < taken_in(:ada, :rip_saw, arm)
    < taken_in(:ada, :rip_saw, Plan {}) / 2
}

test "close-up dust comes from just the machines that a worker used" (
  seed: Seed,
  day: Day,
  plan: Plan,
  roster: Roster,
) {
  swaps = roster.swaps()
  for at, exposure in simulate_shift(Deal(seed).conditions(), plan.controls(), day, swaps) {
    used = tasks_with(swaps, Worker.all[at], rota.weekday_of(day)).filter_map(task => task.machine)
    close_up = exposure.intakes.filter(intake => intake.route == :close_up)
    expect Set.of(close_up.map(intake => intake.machine)) == Set.of(used)
  }
}

test "a swap changes nothing for anyone else" (seed: Seed, day: Day, plan: Plan, roster: Roster) {
  (conditions, controls, swaps) = (Deal(seed).conditions(), plan.controls(), roster.swaps())
  unswapped = simulate_shift(conditions, controls, day)
  for at, exposure in simulate_shift(conditions, controls, day, swaps) {
    is_swapped =
      swaps.any(swap => swap.weekday == rota.weekday_of(day) and swap.involves(Worker.all[at]))
    expect is_swapped or exposure == unswapped[at]
  }
}

test "a worker's closeness goes with them to another's machine" {
  // In seed 7, Fay's closeness is 190% and Gus's is 70%. On Mondays, Ben is at the router in
  // hour 3.
  levels = [Worker.fay, :gus].map(cover => {
    swap = Swap { weekday: :monday, hours: [3], worker: :ben, cover }
    intakes = simulate_shift(Deal(7).conditions(), Controls(), 16, [swap])[Int(cover)].intakes
    intakes.first_where(it => it.machine == :router and it.route == :close_up)?.level
  })

  // It gives off 1,200 mg × 50% × 96% into 900 m³, for an eighth of the shift. That's 80 µg/m³.
  expect levels == [152, 56]
}

// figures/shifts.py works these out without the program. The days have every weekday and every
// wind.
test "whole shifts give the exposures that were worked out apart from the code" {
  (untouched, fitted) = (Plan {}, plans.fitted())
  figures: List<(Day, Plan, [Int; 8])> = [
    (16, untouched, [19_441, 14_243, 6_727, 4_934, 6_185, 3_158, 14_889, 931]),
    (12, untouched, [20_493, 16_843, 6_403, 5_251, 7_350, 2_173, 11_931, 1_212]),
    (8, untouched, [22_591, 18_787, 8_508, 5_974, 8_911, 3_618, 6_574, 1_132]),
    (19, untouched, [19_437, 16_492, 6_837, 6_285, 8_190, 2_015, 6_634, 1_197]),
    (10, untouched, [8_340, 10_591, 6_539, 5_860, 8_574, 2_055, 2_097, 903]),
    (16, fitted, [3_030, 1_331, 1_455, 1_118, 723, 1_006, 2_049, 540]),
    (12, fitted, [3_689, 1_761, 1_457, 1_092, 844, 1_546, 1_400, 616]),
    (8, fitted, [3_517, 1_532, 1_001, 1_140, 941, 1_099, 1_111, 551]),
    (19, fitted, [3_133, 1_664, 1_404, 1_469, 947, 1_379, 1_080, 585]),
    (10, fitted, [1_628, 1_167, 1_046, 1_044, 747, 631, 663, 360]),
  ]

  (day, plan, expected) = each(figures)
  for at, exposure in simulate_shift(Deal(7).conditions(), plan.controls(), day) {
    // The program rounds each flow to a whole m³ an hour, and each intake down to a µg/m³.
    expect (exposure.level() - expected[at]).abs() <= expected[at] / 200 + 10
  }
}
