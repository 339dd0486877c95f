// What each worker breathes in one shift, and where it came from.
import json { Json }
import ./conditions { Conditions }
import ./controls { Controls }
import ./dust { Haze }
import ./dust_model { Release }
import ./factory { Day, Machine }
import ./rota { Task, Worker, hours, hours_in_shift }
import ./swaps { Swap, tasks_with }
import ./ventilation { Ventilation }

// The m³ an hour that pass between a machine and its worker's face, on their way into the room.
const air_past_face = 900

// Players are shown mg/m³. Its units are µg/m³, so nothing is rounded on the way.
pub type Milligrams = Decimal(3)

// How a machine's dust reached someone: as they worked at it, in the air of its room, or in air
// that had flowed on to another room.
pub type Route = close_up | same_room | other_room
pub Route is Json

// `level` is the µg/m³ that this added to the worker's average for the shift.
pub data Intake { machine: Machine, route: Route, level: Size }

pub data Exposure { intakes: List<Intake> }

// The average µg/m³ over the shift.
pub fn Exposure.level(self) -> Size { @intakes.sum(intake => intake.level) }

// At each Worker's position. Saved games hold these, so the workers have to keep their order.
pub type Exposures = [Exposure; 8]

// A worker's µg/m³ for a shift, in claims. It mustn't call `Exposure.level`, which it checks.
pub spec fn breathed_by(worker: Worker, exposures: Exposures) -> Int {
  exposures[Int(worker)].intakes.sum(intake => intake.level)
}

// One machine's dust through a shift. `escaped` has the micrograms that got past its hood in each
// hour.
pub data Plume { machine: Machine, escaped: [Size; hours_in_shift], haze: Haze }

pub fn simulate_shift(
  conditions: Conditions,
  controls: Controls,
  day: Day,
  swaps: [Swap] = [],
) -> Exposures {
  // Each worker meets each machine's dust at the tasks that they do, in that day's air, and nothing
  // else.
  claim every worker: Worker {
    every machine: Machine {
      spec days_air = ventilation.ventilate(controls, factory.wind_on(day))
      spec plume = plume_of(machine, conditions, days_air, day)
      spec tasks = tasks_with(swaps, worker, rota.weekday_of(day))
      every route: Route {
        level_from(result[Int(worker)].intakes, machine, route)
          == met(plume, tasks, conditions.closeness_of(worker), route)
      }
    }
  }

  // Swaps reach a worker only through that worker's own tasks.
  claim every worker: Worker {
    spec tasks = tasks_with(swaps, worker, rota.weekday_of(day))
    result[Int(worker)]
      == exposure_to(plumes_on(day, conditions, controls), tasks, conditions.closeness_of(worker))
  }

  weekday = rota.weekday_of(day)
  plumes = plumes_on(day, conditions, controls)
  var exposures = [Exposure { intakes: [] }; 8]
  for at, worker in Worker.all {
    invariant every done in Worker.all[..at] {
      done_tasks = tasks_with(swaps, done, weekday)
      has_met(exposures[Int(done)], plumes, done_tasks, conditions.closeness_of(done))
        and exposures[Int(done)] == exposure_to(plumes, done_tasks, conditions.closeness_of(done))
    }

    (tasks, closeness) = (tasks_with(swaps, worker, weekday), conditions.closeness_of(worker))
    exposures[at] = exposure_to(plumes, tasks, closeness)
  }

  exposures
}

// Swaps move people and never work, so they have no part in this.
fn plumes_on(day: Day, conditions: Conditions, controls: Controls) -> List<Plume> {
  claim result.size == 6 and every at, plume in result { Int(plume.machine) == at }
  claim every machine: Machine {
    spec days_air = ventilation.ventilate(controls, factory.wind_on(day))
    result[Int(machine)] == plume_of(machine, conditions, days_air, day)
  }

  ventilated = ventilation.ventilate(controls, factory.wind_on(day))
  Machine.all.map(machine => plume_of(machine, conditions, ventilated, day))
}

// `plumes` has one for each Machine, at its position.
fn exposure_to(plumes: [Plume], tasks: [Task; hours_in_shift], closeness: Size) -> Exposure {
  proved require plumes.size == 6 and every at, plume in plumes { Int(plume.machine) == at }

  claim has_met(result, plumes, tasks, closeness)

  var intakes = List<Intake>()
  for at, plume in plumes {
    invariant every machine: Machine {
      every route: Route {
        level_from(intakes, machine, route)
          == if Int(machine) < at { met(plumes[Int(machine)], tasks, closeness, route) } else { 0 }
      }
    }

    taken = breathe(plume, tasks, closeness)
    prove taken == [taken[0], taken[1], taken[2]]
    prove every machine: Machine {
      every route: Route {
        level_from(taken, machine, route)
          == if Int(machine) == at { met(plume, tasks, closeness, route) } else { 0 }
      }
    }

    intakes += taken
  }

  Exposure { intakes: intakes.filter(intake => intake.level > 0) }
}

spec fn has_met(exposure: Exposure, plumes: [Plume], tasks: [Task; 8], closeness: Size) -> Bool {
  every plume in plumes {
    every route: Route {
      level_from(exposure.intakes, plume.machine, route) == met(plume, tasks, closeness, route)
    }
  }
}

spec fn level_from(intakes: [Intake], machine: Machine, route: Route) -> Int {
  intakes.sum(intake => {
    if intake.machine == machine and intake.route == route { intake.level } else { 0 }
  })
}

// The µg/m³ that a plume adds to someone's eight-hour average, by one route.
spec fn met(plume: Plume, tasks: [Task; 8], closeness: Size, route: Route) -> Int {
  whole_shift = [0, 1, 2, 3, 4, 5, 6, 7]
  if route is :close_up {
    at_face = whole_shift.sum(hour => {
      if tasks[hour].machine == plume.machine { plume.escaped[hour] } else { 0 }
    })

    return at_face * closeness / (100 * 900) / 8
  }

  in_the_air = whole_shift.sum(hour => {
    room = tasks[hour].room
    is_by_route = (room == plume.machine.room) == (route is :same_room)
    if is_by_route { plume.haze[hour][Int(room)] } else { 0 }
  })

  in_the_air / 8
}

fn plume_of(machine: Machine, conditions: Conditions, ventilated: Ventilation, day: Day) -> Plume {
  claim result.machine == machine

  // A machine gives off dust while someone works at it, less what its own hood catches.
  spec uncaught = 100 - (ventilated.captures.get(machine) else 0)
  claim every hour in 0..8 {
    is_used = any worker in Worker.all {
      rota.tasks_of(worker, rota.weekday_of(day))[hour].machine == machine
    }

    result.escaped[hour]
      == if is_used { conditions.dust_from(machine, day) * uncaught / 100 } else { 0 }
  }

  claim dust.follows(
    result.haze,
    Release { air: ventilated.air, source: machine.room, released: result.escaped },
    8,
  )

  weekday = rota.weekday_of(day)
  captured = ventilated.captures.get(machine) else 0  // It may have no hood.
  var escaped: [Size; hours_in_shift] = [0; hours_in_shift]
  for hour in 0..hours_in_shift {
    if rota.is_running(machine, weekday, hour) {
      escaped[hour] = conditions.dust_from(machine, day) * (100 - captured) / 100
    }
  }

  Plume { machine, escaped, haze: dust.spread(ventilated.air, machine.room, escaped) }
}

// What someone takes in from one machine, as they move through their tasks.
fn breathe(plume: Plume, tasks: [Task; hours_in_shift], closeness: Size) -> List<Intake> {
  claim result.size == 3 and every at, intake in result {
    intake.machine == plume.machine
      and intake.route == Route.all[at]
      and intake.level == met(plume, tasks, closeness, intake.route)
  }

  machine = plume.machine
  at_face = hours.sum(hour => if tasks[hour].machine == machine { plume.escaped[hour] } else { 0 })
  all_rooms = hours.sum(hour => plume.haze[hour][Int(tasks[hour].room)])
  same_room = hours.sum(hour => if tasks[hour].room == machine.room {
    plume.haze[hour][Int(machine.room)]
  } else {
    0
  })

  other_room = all_rooms - same_room
  close_up = at_face * closeness / (100 * air_past_face)
  [
    Intake { machine, route: :close_up, level: close_up / hours_in_shift },
    Intake { machine, route: :same_room, level: same_room / hours_in_shift },
    Intake { machine, route: :other_room, level: other_room / hours_in_shift },
  ]
}

// Dust counts only where someone was, and when they were there. Whatever else differs between two
// plumes, they take in the same.
pub proof fn only_what_was_met(a: Plume, b: Plume, tasks: [Task; hours_in_shift], closeness: Size) {
  require a.machine == b.machine
  require every hour, task in tasks {
    a.haze[hour][Int(task.room)] == b.haze[hour][Int(task.room)]
      and (task.machine != a.machine or a.escaped[hour] == b.escaped[hour])
  }

  claim breathe(a, tasks, closeness) == breathe(b, tasks, closeness)
}

// Whoever isn't swapped that day breathes just what they would have.
pub proof fn others_breathe_the_same(
  conditions: Conditions,
  controls: Controls,
  day: Day,
  swaps: [Swap],
  worker: Worker,
) {
  require every swap in swaps {
    swap.weekday != rota.weekday_of(day) or worker != swap.worker and worker != swap.cover
  }

  claim if simulate_shift(conditions, controls, day, swaps) returns swapped
      and simulate_shift(conditions, controls, day, []) returns planned {
    swapped[Int(worker)] == planned[Int(worker)]
  }

  weekday = rota.weekday_of(day)
  prove tasks_with(swaps, worker, weekday) == tasks_with([], worker, weekday)
}
