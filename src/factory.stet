// The invented factory, and the month's weather. Every player may know all of this.
//
//                           north
//              +---------+----------+---------+
//   loading bay  store   :   mill   : sanding   east door
//              +---..----+----..----+---..----+
//              | office  : assembly : canteen   yard door
//              +---------+----------+---------+
import json { Json }

pub const days_in_month = 20
pub type Day = Int where 1 <= it <= days_in_month

// Anywhere that air can be.
pub type Space = store | mill | sanding | office | assembly | canteen | outdoors
pub Space is Json

pub type Room = Space where it is not :outdoors
pub const rooms: [Room; 6] = [:store, :mill, :sanding, :office, :assembly, :canteen]

// In m³.
pub table volume(room: Room) -> Int {
  :store    => 360
  :mill     => 420
  :sanding  => 180
  :office   => 90
  :assembly => 300
  :canteen  => 120
  :outdoors => panic("outdoors isn't a room")
}

pub type Side = north | south | east | west
pub Side is Json

// The wall that has the room's window and vents.
pub fn window_side(room: Room) -> Side {
  if room is :store | :mill | :sanding { :north } else { :south }
}

// `side` is the outer wall that a door is in.
pub table Door     | from: Space | to: Space | side: Side? {
  loading_bay      | :outdoors   | :store    | :west
  east_door        | :outdoors   | :sanding  | :east
  yard_door        | :outdoors   | :canteen  | :east
  store_mill       | :store      | :mill     | none
  store_office     | :store      | :office   | none
  mill_sanding     | :mill       | :sanding  | none
  mill_assembly    | :mill       | :assembly | none
  sanding_canteen  | :sanding    | :canteen  | none
  office_assembly  | :office     | :assembly | none
  assembly_canteen | :assembly   | :canteen  | none
}

pub Door is Json

// What makes dust. `usual_dust` is the handbook's figure in mg an hour, which a factory's own
// machine may be far from.
pub table Machine | room: Room | usual_dust: Int {
  chipper         | :store     | 1_500
  rip_saw         | :mill      | 1_200
  router          | :mill      | 1_200
  belt_sander     | :sanding   | 1_200
  hand_sander     | :sanding   | 900
  trimmer         | :assembly  | 1_100
}

pub Machine is Json

// Where the wind comes from on each day. It's none when the day is calm.
const winds: [Side?; days_in_month] = [
  :west,
  :west,
  none,
  :north,
  :west,
  none,
  :east,
  :east,
  :south,
  none,
  :west,
  :north,
  none,
  :east,
  :west,
  :south,
  none,
  :east,
  :west,
  :west,
]

pub fn wind_on(day: Day) -> Side? { winds[day - 1] }
