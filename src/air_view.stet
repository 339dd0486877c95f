// What smoke tubes and a flow meter would show: where the air goes, but not what's in it.
import json { Json }
import ./airflow { Opening }
import ./controls { Controls }
import ./factory { Day, Machine, Side, Space }
import ./ventilation

pub data AirView {
  day: Int,
  wind_from: Side?,
  rooms: List<RoomAir>,
  hoods: List<HoodAir>,
  streams: List<StreamView>,
}

pub AirView is Json { writes_null = true }

pub data RoomAir { room: Space, in_m3_h: Int, out_m3_h: Int }
pub data HoodAir { machine: Machine, capture_percent: Int }
pub data StreamView { from: Space, to: Space, through: Opening, m3_h: Int }

pub fn AirView.new(controls: Controls, day: Day) -> AirView {
  wind = factory.wind_on(day)
  ventilated = ventilation.ventilate(controls, wind)
  streams = ventilated.air.streams
  AirView {
    day,
    wind_from: wind,
    rooms: factory.rooms.map(room => {
      RoomAir {
        room,
        in_m3_h: airflow.entering(streams, room),
        out_m3_h: airflow.leaving(streams, room),
      }
    }),
    hoods: ventilated.captures.map((machine, capture_percent) => HoodAir {
      machine,
      capture_percent,
    }),
    streams: streams.map(stream => {
      StreamView { from: stream.from, to: stream.to, through: stream.through, m3_h: stream.flow }
    }),
  }
}
