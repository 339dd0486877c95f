// What each worker breathes in one shift, and where it came from.
import json { Json }
import ./conditions { Conditions }
import ./controls { Controls }
import ./dust { Haze }
import ./factory { Day, Machine }
import ./rota { Task, Weekday, Worker, hours, hours_in_shift }
import ./ventilation { Ventilation }

// The m³ an hour that pass between a machine and its worker's face, on their way into the room.
const air_past_face = 900

// Players are shown mg/m³. Its units are µg/m³, so nothing is rounded on the way.
pub type Milligrams = Decimal(3)

// How a machine's dust reached someone: as they worked at it, in the air of its room, or in air
// that had flowed on to another room.
pub type Route = close_up | same_room | other_room
pub Route is Json

// `level` is the µg/m³ that this added to the worker's average for the shift.
pub data Intake { machine: Machine, route: Route, level: Size }

pub data Exposure { intakes: List<Intake> }

// The average µg/m³ over the shift.
pub fn Exposure.level(self) -> Size { @intakes.sum(intake => intake.level) }

// At each Worker's position. Saved games hold these, so the workers have to keep their order.
pub type Exposures = [Exposure; 8]

// One machine's dust through a shift. `escaped` has the micrograms that got past its hood in each
// hour.
pub data Plume { machine: Machine, escaped: [Size; hours_in_shift], haze: Haze }

pub fn simulate_shift(conditions: Conditions, controls: Controls, day: Day) -> Exposures {
  weekday = rota.weekday_of(day)
  ventilated = ventilation.ventilate(controls, factory.wind_on(day))
  plumes = Machine.all.map(machine => plume_of(machine, conditions, ventilated, weekday))
  var exposures = [Exposure { intakes: [] }; 8]
  for at, worker in Worker.all {
    (tasks, closeness) = (rota.tasks_of(worker, weekday), conditions.closeness_of(worker))
    intakes = plumes.flat_map(plume => breathe(plume, tasks, closeness))
    exposures[at].intakes = intakes.filter(intake => intake.level > 0)
  }

  exposures
}

fn plume_of(
  machine: Machine,
  conditions: Conditions,
  ventilated: Ventilation,
  weekday: Weekday,
) -> Plume {
  captured = ventilated.captures.get(machine) else 0  // It may have no hood.
  var escaped: [Size; hours_in_shift] = [0; hours_in_shift]
  for hour in 0..hours_in_shift {
    if rota.is_running(machine, weekday, hour) {
      escaped[hour] = conditions.dust_from(machine) * (100 - captured) / 100
    }
  }

  Plume { machine, escaped, haze: dust.spread(ventilated.air, machine.room, escaped) }
}

// What someone takes in from one machine, as they move through their tasks.
fn breathe(plume: Plume, tasks: [Task; hours_in_shift], closeness: Size) -> List<Intake> {
  machine = plume.machine
  at_face = hours.sum(hour => if tasks[hour].machine == machine { plume.escaped[hour] } else { 0 })
  all_rooms = hours.sum(hour => plume.haze[hour][Int(tasks[hour].room)])
  same_room = hours.sum(hour => if tasks[hour].room == machine.room {
    plume.haze[hour][Int(machine.room)]
  } else {
    0
  })

  other_room = all_rooms - same_room
  close_up = at_face * closeness / (100 * air_past_face)
  [
    Intake { machine, route: :close_up, level: close_up / hours_in_shift },
    Intake { machine, route: :same_room, level: same_room / hours_in_shift },
    Intake { machine, route: :other_room, level: other_room / hours_in_shift },
  ]
}

// Dust counts only where someone was, and when they were there. Whatever else differs between two
// plumes, they take in the same.
pub proof fn only_what_was_met(a: Plume, b: Plume, tasks: [Task; hours_in_shift], closeness: Size) {
  require a.machine == b.machine
  require every hour, task in tasks {
    a.haze[hour][Int(task.room)] == b.haze[hour][Int(task.room)]
      and (task.machine != a.machine or a.escaped[hour] == b.escaped[hour])
  }

  claim breathe(a, tasks, closeness) == breathe(b, tasks, closeness)
}
