import ./conditions { Seed }
import ./controls { Fan }
import ./plans { Plan }

test "a shift's average, worked by hand" {
  // The store has 800 µg/m³ and the mill has 8,000 all day. The saw gives off 900 mg an hour.
  plume = Plume { machine: :rip_saw, escaped: [900_000; 8], haze: [[800, 8_000, 5, 5, 5, 0]; 8] }
  tasks: [Task; 8] = [:saw, :saw, :stack, :rout, :rest, :stock, :stock, :chip]
  expect breathe(plume, tasks, 120).map(intake => (intake.route, intake.level))
    == [(:close_up, 300), (:same_room, 4_000), (:other_room, 300)]
}

test "someone who has left before the dust comes meets none of it" {
  var plume = Plume { machine: :rip_saw, escaped: [0; 8], haze: [[0; 6]; 8] }
  plume.escaped[1] = 900_000
  plume.haze[1][1] = 8_000
  tasks: [Task; 8] = [:saw, :desk, :saw, :saw, :saw, :saw, :saw, :saw]
  expect breathe(plume, tasks, 100).all(intake => intake.level == 0)
}

// What a worker takes in from a machine on day 3, which is a calm Wednesday.
fn taken_in(worker: Worker, machine: Machine, plan: Plan) -> Int {
  exposure = simulate_shift(Conditions(1, 3), plan.controls(), 3)[Int(worker)]
  exposure.intakes.filter(intake => intake.machine == machine).sum(intake => intake.level)
}

test "the clerk breathes the trimmer's dust only if air brings it to her" {
  expect taken_in(:hana, :trimmer, Plan {}) == 0
  expect taken_in(:hana, :trimmer, Plan { propped: [:office_assembly] }) > 0
}

test "blowing a room's dust indoors helps one worker at another's cost" {
  indoors = Plan { fans: [Fan { from: :mill, to: :assembly, speed: :high }] }
  expect taken_in(:ada, :rip_saw, indoors) < taken_in(:ada, :rip_saw, Plan {})
  expect taken_in(:eli, :rip_saw, indoors) > taken_in(:eli, :rip_saw, Plan {}) + 100
}

test "a booth protects its worker better than an arm, and an arm better than nothing" {
  (booth, arm) = (Plan { hoods: [(:rip_saw, :booth)] }, Plan { hoods: [(:rip_saw, :arm)] })
  expect taken_in(:ada, :rip_saw, booth)
    < taken_in(:ada, :rip_saw, arm)
    < taken_in(:ada, :rip_saw, Plan {}) / 2
}

test "close-up dust comes from just the machines that a worker used" (
  seed: Seed,
  day: Day,
  plan: Plan,
) {
  for at, exposure in simulate_shift(Conditions(seed, day), plan.controls(), day) {
    used = rota.tasks_of(Worker.all[at], rota.weekday_of(day)).filter_map(task => task.machine)
    close_up = exposure.intakes.filter(intake => intake.route == :close_up)
    expect Set.of(close_up.map(intake => intake.machine)) == Set.of(used)
  }
}
