// Carries dust along the air, in steps of 15 seconds.
import ./airflow { Airflow, Stream }
import ./dust_model { Release, drifted, gain, mixing_volume, outflow }
import ./factory { Room, Space, rooms }
import ./rota { hours_in_shift }

// Dust is counted in 240ths of a µg and air in 240ths of a m³, so that a rate for an hour is also
// the amount for a step. With steps of a minute, far rooms came out 3% too clean.
const steps_in_hour = 240

// The dust at each Space's position. What has gone outdoors stays there.
type Cloud = [Int; 7]

// The average µg/m³ in each room, by hour and then by the room's position.
pub type Haze = [[Size; 6]; hours_in_shift]

// In each step, a room's air mixes with the air that comes in, and as much then leaves. This is how
// much air shares the room's dust. However hard the fans blow, a room never gives up more dust than
// it has.
fn mixing_volumes(air: Airflow) -> [Int; 6] {
  claim every room: Room { result[Int(room)] > outflow(air.streams, room) >= 0 }
  claim every room: Room { result[Int(room)] == mixing_volume(air, room) }

  var volumes = [0; 6]
  for at, room in rooms {
    volumes[at] = steps_in_hour * factory.volume(room) + airflow.leaving(air.streams, room)
  }

  volumes
}

// Whether the rooms that are marked get their air only from outdoors and from each other.
spec fn is_upwind(air: Airflow, marked: [Bool; 7]) -> Bool {
  not marked[Int(Space.outdoors)] and every stream in air.streams {
    if marked[Int(stream.to)] { stream.from is :outdoors or marked[Int(stream.from)] }
  }
}

spec fn is_clean(cloud: Cloud, marked: [Bool; 7]) -> Bool {
  every at in 0..7 {
    if marked[at] { cloud[at] == 0 }
  }
}

// Where the dust is a step later.
fn drift(cloud: Cloud, air: Airflow, volumes: [Int; 6]) -> Cloud {
  proved require every room: Room { volumes[Int(room)] > outflow(air.streams, room) >= 0 }
  proved require every at in 0..7 { cloud[at] >= 0 }
  proved require every room: Room { volumes[Int(room)] == mixing_volume(air, room) }

  claim result[..] == drifted(cloud, air)

  // No dust appears or vanishes.
  claim result.sum() == cloud.sum()
  claim every at in 0..7 { result[at] >= 0 }
  claim every marked: [Bool; 7] {
    if is_upwind(air, marked) and is_clean(cloud, marked) { is_clean(result, marked) }
  }

  var next = cloud
  for done, stream in air.streams {
    invariant next.sum() == cloud.sum() and next[Int(Space.outdoors)] >= 0
    invariant every at in 0..7 {
      next[at] == cloud[at] + gain(cloud, air, air.streams[..done], at)
    }

    invariant every room: Room {
      at = Int(room)
      next[at] * volumes[at] >= cloud[at] * (volumes[at] - outflow(air.streams[..done], room))
    }

    if stream.from is :outdoors { continue }
    from = Int(stream.from)
    carried = cloud[from] * stream.flow / volumes[from]
    prove carried >= 0 and carried * volumes[from] <= cloud[from] * stream.flow
    next[from] -= carried
    next[Int(stream.to)] += carried
  }

  prove every room: Room { next[Int(room)] >= 0 }
  next
}

// Follows one source's dust through a shift that starts with clean air. `released` has the
// micrograms that it gives off in each hour.
pub fn spread(air: Airflow, source: Room, released: [Size; hours_in_shift]) -> Haze {
  // Each level is that of a cloud which always holds all of the dust that's been released.
  spec model = Release { air, source, released }
  claim follows(result, model, 8)

  // Dust never reaches a room unless air flows there from the source, directly or through others.
  claim every marked: [Bool; 7] {
    if is_upwind(air, marked) and not marked[Int(source)] { stays_clear(result, marked) }
  }

  volumes = mixing_volumes(air)
  var cloud: Cloud = [0; 7], haze: Haze = [[0; 6]; hours_in_shift]
  for hour in 0..hours_in_shift {
    invariant every at in 0..7 { cloud[at] >= 0 }
    invariant cloud[..] == model.cloud_after(240 * hour) and follows(haze, model, hour)

    // Rooms that are upwind of the source have had no dust so far.
    invariant every marked: [Bool; 7] {
      if is_upwind(air, marked) and not marked[Int(source)] {
        is_clean(cloud, marked) and stays_clear(haze, marked)
      }
    }

    var summed: Cloud = [0; 7]
    for step in 0..steps_in_hour {
      invariant cloud[..] == model.cloud_after(240 * hour + step)
      invariant every at in 0..6 { summed[at] == model.summed(hour, step, at) }
      invariant every marked: [Bool; 7] {
        if is_upwind(air, marked) and not marked[Int(source)] {
          is_clean(cloud, marked) and is_clean(summed, marked)
        }
      }

      cloud[Int(source)] += released[hour]
      for at in 0..rooms.size { summed[at] += cloud[at] }
      cloud = drift(cloud, air, volumes)
    }

    for at in 0..rooms.size { haze[hour][at] = summed[at] / (steps_in_hour * volumes[at]) }
    prove every room: Room {
      haze[hour][Int(room)] == summed[Int(room)] / (240 * volumes[Int(room)])
    }
  }

  haze
}

// Whether the first hours of a haze have the model's levels.
pub spec fn follows(haze: Haze, model: Release, hours: Int) -> Bool {
  every hour, levels in haze {
    every room: Room {
      if hour < hours { levels[Int(room)] == model.level(hour, room) }
    }
  }
}

spec fn stays_clear(haze: Haze, marked: [Bool; 7]) -> Bool {
  every hour in 0..hours_in_shift {
    every at in 0..6 {
      if marked[at] { haze[hour][at] == 0 }
    }
  }
}
