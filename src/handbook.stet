// What a trainee is told before they start, which is the same for every game.
import json { Json }
import server/http { Anyone }
import server/verbs { Verbs }
import ./controls { Hood, Speed }
import ./exposure { Milligrams }
import ./factory { Door, Machine, Side, Space }
import ./game
import ./rota { Task, Weekday }
import ./rota_view { RotaView, WorkerEntry }
import ./score
import ./swaps
import ./terms
import ./training { Training }

pub fn add_routes(edit router: http.Router<Text>) { router.read("GET /factory", describe) }

data Handbook {
  exposure_limit_mg_m3: Milligrams,
  action_level_mg_m3: Milligrams,
  pass_mark: Int,
  last_week_from_day: Int,
  budget: Int,
  samplers: Int,
  lab_days: Int,
  swap_hours: Int,
  courses: Int,
  course_days: Int,
  hoods: List<HoodEntry>,
  fans: Int,
  fan_speeds: List<SpeedEntry>,
  rooms: List<RoomEntry>,
  doors: List<DoorEntry>,
  machines: List<MachineEntry>,
  tasks: List<TaskEntry>,
  workers: List<WorkerEntry>,
  month: List<DayEntry>,
}

Handbook is Json

data HoodEntry { hood: Hood, price: Int, flow_m3_h: Int, best_capture_percent: Int }
data SpeedEntry { speed: Speed, flow_m3_h: Int }
data RoomEntry { room: Space, volume_m3: Int, window: Side }
data DoorEntry { door: Door, between: [Space; 2], outer_wall: Side? }
data MachineEntry { machine: Machine, room: Space, usual_dust_mg_h: Int }
data TaskEntry { task: Task, room: Space, machine: Machine? }
data DayEntry { day: Int, weekday: Weekday, wind_from: Side? }
DayEntry is Json { writes_null = true }

fn describe(_: Anyone) -> Handbook {
  var month = List<DayEntry>()
  for day in 1..=factory.days_in_month {
    month.push(DayEntry { day, weekday: rota.weekday_of(day), wind_from: factory.wind_on(day) })
  }

  Handbook {
    exposure_limit_mg_m3: Milligrams.units(score.exposure_limit),
    action_level_mg_m3: Milligrams.units(game.action_level),
    pass_mark: terms.for_new_games.pass_mark,
    last_week_from_day: score.last_week_from_day,
    budget: controls.budget,
    samplers: game.max_samplers,
    lab_days: game.lab_days,
    swap_hours: swaps.max_swap_hours,
    courses: training.max_courses,
    course_days: training.course_days,
    hoods: Hood.all.map(hood => {
      HoodEntry {
        hood,
        price: hood.price,
        flow_m3_h: hood.flow,
        best_capture_percent: hood.capture,
      }
    }),
    fans: controls.max_fans,
    fan_speeds: Speed.all.map(speed => SpeedEntry { speed, flow_m3_h: speed.flow }),
    rooms: factory.rooms.map(room => {
      RoomEntry { room, volume_m3: factory.volume(room), window: factory.window_side(room) }
    }),
    doors: Door.all.map(door => DoorEntry {
      door,
      between: [door.from, door.to],
      outer_wall: door.side,
    }),
    machines: Machine.all.map(machine => {
      MachineEntry { machine, room: machine.room, usual_dust_mg_h: machine.usual_dust }
    }),
    tasks: Task.all.map(task => TaskEntry { task, room: task.room, machine: task.machine }),
    workers: RotaView(swaps: [], training: Training(), day: 1).workers,
    month,
  }
}
