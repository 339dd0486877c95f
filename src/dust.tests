import ./factory { Side }
import ./plans { Plan }
import ./ventilation

// A fan's air comes in at the store's vents, and passes through the mill on its way out.
fn store_to_mill(flow: airflow.Flow) -> Airflow {
  Airflow([Stream { from: :store, to: :mill, through: :fan, flow }])
}

const heavy_release: [Size; 8] = [60_000_000; 8]

test "a room settles at the rate of release over the flow of air" {
  flow = each(2_000, 6_000, 1_000_000)
  last_hour = spread(store_to_mill(flow), :store, heavy_release)[7]
  for room in [Space.store, :mill] { expect (last_hour[Int(room)] - 60_000_000 / flow).abs() <= 1 }
}

test "dust doesn't go against the air, or into rooms that the air passes by" {
  for in_rooms in spread(store_to_mill(500), :mill, heavy_release) {
    for at, room in rooms { expect (in_rooms[at] > 0) == (room == :mill) }
  }
}

test "dust lingers after the machine stops, and then clears" {
  haze = spread(store_to_mill(1_000), :store, [0, 60_000_000, 0, 0, 0, 0, 0, 0])
  expect haze[0][0] == 0 and haze[1][0] > haze[2][0] > haze[3][0] > 0 and haze[7][0] == 0
}

// The textbook equation for well-mixed rooms, V dC/dt = G + ΣQC(in) - ΣQC(out), in floats and in
// steps of two seconds. It returns each room's average over the shift.
fn textbook_averages(air: Airflow, source: Room, micrograms_an_hour: F64) -> [F64; 7] {
  steps = 8 * 1_800
  var levels = [0.0; 7], averages = [0.0; 7]
  for _ in 0..steps {
    var gains = [0.0; 7]
    gains[Int(source)] = micrograms_an_hour
    for stream in air.streams {
      gains[Int(stream.from)] -= F64(stream.flow) * levels[Int(stream.from)]
      gains[Int(stream.to)] += F64(stream.flow) * levels[Int(stream.from)]
    }

    for at, room in rooms {
      levels[at] += gains[at] / 1_800.0 / F64(factory.volume(room))
      averages[at] += levels[at] / F64(steps)
    }
  }

  averages
}

test "the shift's averages are within 2% of the textbook's" (
  plan: Plan,
  wind: Side?,
  source: Room,
) {
  air = ventilation.ventilate(plan.controls(), wind).air
  haze = spread(air, source, heavy_release)
  expected = textbook_averages(air, source, 60_000_000.0)
  for at in 0..rooms.size {
    average = F64(haze.sum(in_rooms => in_rooms[at])) / 8.0
    expect (average - expected[at]).abs() <= 0.02 * expected[at] + 1.0  // Haze is rounded down.
  }
}

// This looks only at the levels that people breathe. Nothing is released in the last hour, so
// what's left at the end is under that hour's average, and by no more than went outdoors during it.
test "the dust that was released has gone outdoors or is still in the air" (
  plan: Plan,
  wind: Side?,
  source: Room,
  milligrams: [u16; 7],
) {
  air = ventilation.ventilate(plan.controls(), wind).air
  var released: [Size; 8] = [0; 8]
  for hour, amount in milligrams { released[hour] = 1_000 * Int(amount) }
  haze = spread(air, source, released)

  exits = air.streams.filter(stream => stream.to is :outdoors)
  gone = haze.map(levels => exits.sum(exit => exit.flow * levels[Int(exit.from)]))
  in_the_air = rooms.sum(room => haze[7][Int(room)] * factory.volume(room))
  left = released.sum() - gone.sum()

  // Each level is rounded down to a µg/m³.
  rounding = 8 * exits.sum(exit => exit.flow) + rooms.sum(room => factory.volume(room))
  expect in_the_air - gone[7] - rounding <= left <= in_the_air + rounding
}
