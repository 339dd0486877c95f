// What the wind, the fans, the hoods and the doors do to the factory's air.
import ./airflow { Airflow, Opening, Stream }
import ./controls { Controls, Hood }
import ./factory { Door, Machine, Room, Side, Space, rooms }
import ./pressure { Link }

// How easily air passes, in m³ an hour for each pascal.
const vent_ease = 35
const shut_door_ease = 15
const open_door_ease = 400

// Eddies carry this many m³ an hour each way, whatever the pressures are.
const vent_eddy = 120
const open_door_eddy = 250

// A fan or a hood moves less air as it works against pressure, and none against this many pascals.
const stall_pressure = 50

// An arm does worse once more than this many m³ an hour pass through its room.
const gentle_draught = 1_500

pub data Ventilation {
  air: Airflow,
  captures: Map<Machine, Percent>,  // How much of its machine's dust each hood catches.
}

pub type Percent = Int where 0 <= it <= 100

// The pressure on a wall, in pascals.
fn wind_pressure(wind: Side?, wall: Side?) -> Int {
  if wind is none or wall is none { 0 } else if wind == wall { 3 } else { -1 }
}

data Passage { through: Opening, link: Link, eddy: Int = 0 }

fn door_passage(door: Door, is_open: Bool, wind: Side?) -> Passage {
  (ease, eddy) = if is_open { (open_door_ease, open_door_eddy) } else { (shut_door_ease, 0) }
  push = ease * wind_pressure(wind, door.side)
  Passage { through: :door, link: Link { from: door.from, to: door.to, push, ease }, eddy }
}

fn vent_passage(room: Room, wind: Side?) -> Passage {
  push = vent_ease * wind_pressure(wind, factory.window_side(room))
  link = Link { from: :outdoors, to: room, push, ease: vent_ease }
  Passage { through: :vents, link, eddy: vent_eddy }
}

fn blower(from: Space, to: Space, flow: Int) -> Link {
  Link { from, to, push: flow, ease: flow / stall_pressure }
}

fn passages(controls: Controls, wind: Side?) -> List<Passage> {
  Door.all.map(door => door_passage(door, controls.propped.has(door), wind))
    + controls.fans.map(fan => Passage {
      through: :fan,
      link: blower(fan.from, fan.to, fan.speed.flow),
    })
    + controls.hoods.map((machine, hood) => {
      Passage { through: :hood, link: blower(machine.room, :outdoors, hood.flow) }
    })
    + rooms.map(room => vent_passage(room, wind))
}

pub fn ventilate(controls: Controls, wind: Side?) -> Ventilation {
  all = passages(controls, wind)
  pressures = pressure.solve(all.map(passage => passage.link))

  var streams = List<Stream>()
  for Passage { through, link, eddy } in all {
    // Airflow works out the net flow through the vents, so that they take up the rounding too.
    flow = if through is :vents { 0 } else { link.flow(pressures) }
    airflow.add(edit streams, link.from, link.to, through, max(flow, 0) + eddy)
    airflow.add(edit streams, link.to, link.from, through, max(-flow, 0) + eddy)
  }

  air = Airflow(streams)
  var captures = Map<Machine, Percent>()
  for machine, hood in controls.hoods {
    flow = blower(machine.room, :outdoors, hood.flow).flow(pressures)
    captures[machine] = capture(hood, flow, airflow.entering(air.streams, machine.room))
  }

  Ventilation { air, captures }
}

// A hood that's starved of air catches less, in proportion. An arm is open to the room, so it also
// loses a point for each 50 m³ an hour of draught, up to 30.
fn capture(hood: Hood, flow: Int, room_flow: Int) -> Percent {
  draught_loss = match hood {
    :arm => ((room_flow - gentle_draught) / 50).clamp(0, 30)
    :booth => 0
  }

  (hood.capture - draught_loss) * flow.clamp(0, hood.flow) / hood.flow
}
