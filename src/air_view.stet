// What smoke tubes and a flow meter would show: where the air goes, but not what's in it.
import json { Json }
import ./airflow { Opening, Stream }
import ./controls { Controls }
import ./factory { Day, Machine, Side, Space }
import ./ventilation

pub data AirView {
  day: Int,
  wind_from: Side?,
  rooms: List<RoomAir>,
  hoods: List<HoodAir>,
  flows: List<FlowView>,
}

pub AirView is Json { writes_null = true }

pub data RoomAir { room: Space, in_m3_h: Int, out_m3_h: Int }
pub data HoodAir { machine: Machine, capture_percent: Int }

// `back_m3_h` is the air that eddies carry the other way.
pub data FlowView { from: Space, to: Space, through: Opening, m3_h: Int, back_m3_h: Int }

pub fn AirView.new(controls: Controls, day: Day) -> AirView {
  wind = factory.wind_on(day)
  ventilated = ventilation.ventilate(controls, wind)
  streams = ventilated.air.streams
  AirView {
    day,
    wind_from: wind,
    rooms: factory.rooms.map(room => {
      RoomAir {
        room,
        in_m3_h: airflow.entering(streams, room),
        out_m3_h: airflow.leaving(streams, room),
      }
    }),
    hoods: ventilated.captures.map((machine, capture_percent) => HoodAir {
      machine,
      capture_percent,
    }),
    flows: flows_of(streams),
  }
}

// Puts the streams through each opening together, facing the way that most of the air goes.
fn flows_of(streams: [Stream]) -> List<FlowView> {
  var totals = Map<(Space, Space, Opening), Int>()
  for stream in streams {
    totals.get_or_insert((stream.from, stream.to, stream.through), 0) += stream.flow
  }

  totals.filter_map(((from, to, through), m3_h) => {
    back_m3_h = totals.get((to, from, through)) else 0
    faces_forward = (m3_h, Int(to)) > (back_m3_h, Int(from))
    if faces_forward { FlowView { from, to, through, m3_h, back_m3_h } } else { none }
  })
}
