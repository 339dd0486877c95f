// Streams of air that balance in every room.
import json { Json }
import ./factory { Room, Space, rooms }

pub type Opening = door | fan | hood | vents
pub Opening is Json

// In m³ an hour.
pub type Flow = Int where it > 0

pub data Stream { from: Space, to: Space, through: Opening, flow: Flow }

pub fn entering(streams: [Stream], space: Space) -> Int {
  streams.sum(stream => if stream.to == space { stream.flow } else { 0 })
}

pub fn leaving(streams: [Stream], space: Space) -> Int {
  streams.sum(stream => if stream.from == space { stream.flow } else { 0 })
}

spec fn is_balanced(streams: [Stream], space: Space) -> Bool {
  streams.sum(stream => if stream.to == space { stream.flow } else { 0 })
    == streams.sum(stream => if stream.from == space { stream.flow } else { 0 })
}

// Whether `after` has all of the streams in `before`, and then only vents to or from outdoors.
spec fn adds_only_vents(before: [Stream], after: [Stream]) -> Bool {
  after.size >= before.size and every at, stream in after {
    if at < before.size {
      stream == before[at]
    } else {
      stream.through is :vents and (stream.from is :outdoors or stream.to is :outdoors)
    }
  }
}

pub type Airflow { pub readonly streams: List<Stream> }
  // Air entering each room balances air leaving it.
  claim every room: Room { is_balanced(@streams, room) }

// Each room's vents make up the difference between the other streams into it and out of it.
pub fn Airflow.new(others: [Stream]) -> Airflow {
  // Air that never moved would balance too.
  claim adds_only_vents(others, result.streams)

  var streams = copy others
  for at, room in rooms {
    invariant adds_only_vents(others, streams)
    invariant every done in rooms[..at] { is_balanced(streams, done) }

    add(edit streams, room, :outdoors, :vents, entering(streams, room) - leaving(streams, room))
  }

  Airflow { streams }
}

// A negative flow runs the other way.
pub fn add(edit streams: List<Stream>, from: Space, to: Space, through: Opening, flow: Int) {
  if flow > 0 { streams.push(Stream { from, to, through, flow }) }
  if flow < 0 {
    streams.push(Stream { from: to, to: from, through, flow: -flow })
  }
}
