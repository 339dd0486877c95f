import ./controls { Fan }
import ./plans { Plan }

fn net_flow(air: Airflow, from: Space, to: Space) -> Int {
  air.streams.filter(stream => (stream.from, stream.to) == (from, to)).sum(stream => stream.flow)
    - air.streams
      .filter(stream => (stream.from, stream.to) == (to, from))
      .sum(stream => stream.flow)
}

// Airflow would balance any streams at all, so this checks that it has only rounding to make up.
test "the vents carry what the pressures drive through them" (plan: Plan, wind: Side?) {
  pressures = pressure.solve(passages(plan.controls(), wind).map(passage => passage.link))
  air = ventilate(plan.controls(), wind).air
  vents = air.streams.filter(stream => stream.through == :vents)
  for room in rooms {
    drawn_in = airflow.entering(vents, room) - airflow.leaving(vents, room)
    expect (drawn_in - vent_passage(room, wind).link.flow(pressures)).abs() <= 4
  }
}

test "no air passes between rooms when it's calm and nothing is on or open" {
  expect ventilate(Controls(), none).air.streams.all(stream => stream.through == :vents)
}

test "the wind blows through the building when its doors are propped" {
  through = Plan { propped: [:loading_bay, :store_mill, :mill_sanding, :east_door] }.controls()
  expect net_flow(ventilate(through, :west).air, :mill, :sanding) > 300
  expect net_flow(ventilate(through, :east).air, :sanding, :mill) > 300
}

test "a window fan draws air from next door, or pushes air there" {
  out = Plan { fans: [Fan { from: :mill, to: :outdoors, speed: :low }], propped: [:mill_assembly] }
  expect net_flow(ventilate(out.controls(), none).air, :assembly, :mill) > 200
  inward = Plan { ..out, fans: [Fan { from: :outdoors, to: :mill, speed: :low }] }
  expect net_flow(ventilate(inward.controls(), none).air, :mill, :assembly) > 200
}

fn capture_at(machine: Machine, plan: Plan) -> Int? {
  ventilate(plan.controls(), none).captures.get(machine)
}

test "a booth in a shut room is starved of air until a door is propped" {
  shut = Plan { hoods: [(:belt_sander, :booth)] }
  expect capture_at(:belt_sander, shut) is some(starved) and starved < 80
  expect capture_at(:belt_sander, Plan { ..shut, propped: [:east_door] }) is some(fed) and fed >= 88
  expect capture_at(:hand_sander, shut) is none
}

test "a strong draught spoils an arm, but not a booth" {
  blown = Plan {
    hoods: [(:rip_saw, :arm), (:router, :booth)],
    fans: [
      Fan { from: :outdoors, to: :mill, speed: :high },
      Fan { from: :store, to: :mill, speed: :high },
    ],
  }

  expect capture_at(:rip_saw, blown) is some(spoiled) and spoiled < 50
  expect capture_at(:router, blown) == 95
}

expect capture(:arm, 400, 1_500) == 60 and capture(:arm, 400, 2_000) == 50
expect capture(:arm, 500, 9_000) == 30 and capture(:arm, 200, 200) == 30
expect capture(:booth, -10, 0) == 0
