// Where one source's dust is at each step of a shift, in exact numbers and in dust.stet's units.
// `dust.spread` is proved to follow this, and this is proved to keep all of the dust.
import ./airflow { Airflow, Stream }
import ./factory { Room }

// `released` has the micrograms that the source gives off in each hour.
pub spec data Release { air: Airflow, source: Room, released: [Size; 8] }

// A room's µg/m³ for an hour: its dust over its air, averaged over the hour's steps.
pub spec fn Release.level(self, hour: Int, room: Room) -> Int {
  @summed(hour, 240, Int(room)) / (240 * mixing_volume(@air, room))
}

// The dust at a position, added up over an hour's first steps.
pub spec fn Release.summed(self, hour: Int, steps: Int, at: Int) -> Int {
  range_list(0, steps).sum(step => {
    @topped_up(@cloud_after(240 * hour + step), 240 * hour + step).get(at) else 0
  })
}

// The dust at each Space's position. A shift starts with clean air. In each step the source gives
// off its dust, and then the air moves.
pub spec fn Release.cloud_after(self, steps: Int) -> [Int] {
  claim result.size == 7

  if steps <= 0 { return [0, 0, 0, 0, 0, 0, 0] }
  drifted(@topped_up(@cloud_after(steps - 1), steps - 1), @air)
}

pub spec fn Release.topped_up(self, cloud: [Int], step: Int) -> [Int] {
  at = Int(@source)
  if cloud.size != 7 { return cloud }
  cloud.with_item_at(at, cloud[at] + @given_off(step))
}

pub spec fn Release.given_off(self, step: Int) -> Int { @released.get(step / 240) else 0 }

pub spec fn drifted(cloud: [Int], air: Airflow) -> [Int] {
  claim result.size == 7

  range_list(0, 7).map(at => (cloud.get(at) else 0) + gain(cloud, air, air.streams, at))
}

// What some of the air's streams bring to a position, less what they take from it.
pub spec fn gain(cloud: [Int], air: Airflow, streams: [Stream], at: Int) -> Int {
  streams.sum(stream => {
    (if Int(stream.to) == at { load(cloud, air, stream) } else { 0 })
      - (if Int(stream.from) == at { load(cloud, air, stream) } else { 0 })
  })
}

// A stream takes the same share of a room's dust as of its air. Air from outdoors is clean.
pub spec fn load(cloud: [Int], air: Airflow, stream: Stream) -> Int {
  if stream.from is :outdoors { return 0 }
  (cloud.get(Int(stream.from)) else 0) * stream.flow / mixing_volume(air, stream.from)
}

pub spec fn mixing_volume(air: Airflow, room: Room) -> Int {
  claim result > 0

  240 * factory.volume(room) + outflow(air.streams, room)
}

pub spec fn outflow(streams: [Stream], room: Room) -> Int {
  streams.sum(stream => if stream.from == room { stream.flow } else { 0 })
}

// After any step, the rooms and outdoors hold just what the source has given off so far.
pub proof fn no_dust_appears_or_vanishes(release: Release, steps: Size) {
  claim release.cloud_after(steps).sum()
    == range_list(0, steps).sum(step => release.given_off(step))

  if steps > 0 {
    no_dust_appears_or_vanishes(release, steps - 1)
    drifting_keeps_the_total(
      release.topped_up(release.cloud_after(steps - 1), steps - 1),
      release.air,
    )
  }
}

proof fn drifting_keeps_the_total(cloud: [Int], air: Airflow) {
  require cloud.size == 7

  claim drifted(cloud, air).sum() == cloud.sum()

  gains_cancel(cloud, air, air.streams)
  spec next = drifted(cloud, air)
  prove next == [next[0], next[1], next[2], next[3], next[4], next[5], next[6]]
  prove cloud == [cloud[0], cloud[1], cloud[2], cloud[3], cloud[4], cloud[5], cloud[6]]
  prove every at in 0..7 { next[at] == cloud[at] + gain(cloud, air, air.streams, at) }
}

proof fn gains_cancel(cloud: [Int], air: Airflow, streams: [Stream]) {
  claim [0, 1, 2, 3, 4, 5, 6].sum(at => gain(cloud, air, streams, at)) == 0
}
