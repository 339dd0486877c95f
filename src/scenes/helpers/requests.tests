// The requests that scenes send. A game is named by its path, such as /games/ID.
import json
import server/scenarios { Reply, TestClient, anonymous, as_user }
import ../../controls { Fan }
import ../../factory { Door, Space }
import ../../rota { Weekday, Worker }
import ../../swaps { Swap }

// Each player's password is their name and then " password". `code` is JSON, so that it can be of
// any type.
pub fn join(name: Str, code: Text? = none) -> Reply {
  field = if code is some(value) { ",\"code\":{value}" } else { "" }
  anonymous().post("/join", "\{\"name\":\"{name}\",\"password\":\"{name} password\"{field}}")
}

pub fn log_in(name: Str) -> Reply {
  anonymous().post("/login", "name={name}&password={name}+password", :form)
}

pub fn new_player(name: Str) -> TestClient { as_user(name).with_login(join(name)) }

pub fn new_session(name: Str) -> TestClient { as_user(name).with_login(log_in(name)) }

pub fn leave(member: TestClient, body: Str) -> Reply { member.call("DELETE", "/me", body) }

pub fn id_of(path: Str) -> Str { path.trim_prefix("/games/") }

// The path of the game that a reply has just started.
pub fn path_of(started: Reply) -> Text {
  expect started.status() == 201
  "/games/" + started.text_at("id")
}

// Starts a game, and returns its path.
pub fn new_game(player: TestClient, seed: Int = 1) -> Text {
  path_of(player.post("/games", json.object().put("seed", seed).finish()))
}

pub fn secret_game(player: TestClient) -> Text { path_of(player.post("/games", `{}`)) }

pub fn retry(player: TestClient, path: Str) -> Reply {
  player.post("/games", json.object().put("retry_of", id_of(path)).finish())
}

pub fn buy(player: TestClient, path: Str, machine: Str, hood: Str) -> Reply {
  player.post("{path}/hoods", json.object().put("machine", machine).put("hood", hood).finish())
}

pub fn buy_booths(player: TestClient, path: Str, machines: [Str]) {
  for machine in machines { expect buy(player, path, machine, "booth").status() == 200 }
}

pub const mill_fan = `{"fans":[{"from":"mill","to":"outdoors","speed":"high"}]}`

// Sets a fan on high from outdoors into each room, and no others.
pub fn blow_into(player: TestClient, path: Str, rooms: [Space]) {
  fans = rooms.map(room => Fan { from: :outdoors, to: room, speed: :high })
  expect player.put("{path}/fans", json.object().put("fans", fans).finish()).status() == 200
}

pub fn prop(player: TestClient, path: Str, doors: [Door]) {
  propped = json.object().put("propped", doors.map(door => door.name)).finish()
  expect player.put("{path}/doors", propped).status() == 200
}

pub fn covering(
  cover: Worker,
  worker: Worker,
  hours: List<Int>,
  weekday: Weekday = :friday,
) -> Swap {
  Swap { weekday, hours, worker, cover }
}

pub fn set_swaps(player: TestClient, path: Str, wanted: List<Swap>) -> Reply {
  player.put("{path}/swaps", json.object().put("swaps", wanted).finish())
}

pub fn book(player: TestClient, path: Str, worker: Str, machine: Str) -> Reply {
  booking = json.object().put("worker", worker).put("machine", machine).finish()
  player.post("{path}/courses", booking)
}

pub fn work(player: TestClient, path: Str, day: Int, samplers: List<Text> = []) -> Reply {
  player.post("{path}/shifts", json.object().put("day", day).put("samplers", samplers).finish())
}

// Works each shift until the morning of a later day, with no samplers and no other moves.
pub fn work_until(player: TestClient, path: Str, morning: Int) {
  for day in player.get(path).int_at("today")..morning {
    expect work(player, path, day).status() == 200
  }
}

// Works the rest of the month in that way, and returns its review.
pub fn finish_month(player: TestClient, path: Str) -> Reply {
  work_until(player, path, 21)
  player.get("{path}/review")
}
