// Checks that games which were begun while the pass mark was 50 keep those terms.
import exec
import io
import json { Json }
import settings
import web
import ./built { put, start }

// The data folder that the last build with that mark left behind, so don't make it again with a
// later one. Ann has two games of seed 1, played as in `start_with_arms`. One is finished, and the
// other is on day 10.
const old_data = embed "pass_mark_50.tar.gz"

data LoggedIn is Json { token: Text }
data Game is Json { id: Text, today: Int? }
data Games is Json { games: List<Game> }

data Review is Json {
  score: Int,
  pass_mark: Int,
  over_limit_in_last_week: List<Text>,
  passed: Bool,
}

const doors = `{"propped":["loading_bay","east_door","yard_door","store_office","sanding_canteen","office_assembly","assembly_canteen"]}`
const fans = `{"fans":[{"from":"outdoors","to":"mill","speed":"high"},{"from":"outdoors","to":"assembly","speed":"high"}]}`

fn start_with_arms(api: web.Client) -> Game {
  game = api.post_json<Game>("/games", `{"seed":1}`)
  for machine in ["chipper", "rip_saw", "router", "belt_sander", "hand_sander"] {
    order = json.object().put("machine", machine).put("hood", "arm").finish()
    _ = api.post_json<Game>("/games/{game.id}/hoods", order)
  }

  put(api, "/games/{game.id}/doors", doors)
  put(api, "/games/{game.id}/fans", fans)
  game
}

fn play_out(api: web.Client, id: Str, from_day: Int) {
  for day in from_day..=20 {
    _ = api.post_json<Game>("/games/{id}/shifts", json.object().put("day", day).finish())
  }
}

// Newest first.
fn reviews(api: web.Client) -> List<Review> {
  api.get_json<Games>("/games").games.map(game => api.get_json<Review>("/games/{game.id}/review"))
}

fn main() {
  io.save("old.tar.gz", old_data)
  if exec.run("tar -xzf old.tar.gz").output_if_ok() is none { panic("the data wasn't unpacked") }

  url = settings.url("URL") else panic("URL isn't set")
  var api = web.Client { site: web.site(url) }, server = start()
  token = api.post_json<LoggedIn>("/login", `{"name":"ann","password":"a long password"}`).token
  api.auth = web.bearer_from_secret(copy token, url)

  saved = api.get_json<Games>("/games").games
  if saved.map(game => game.today) != [10, none] { panic("the old games weren't found") }
  play_out(api, saved[0].id, from_day: 10)
  play_out(api, start_with_arms(api).id, from_day: 1)

  passed = Review { score: 57, pass_mark: 50, over_limit_in_last_week: ["cleo"], passed: true }
  expected: List<Review> = [Review { ..passed, pass_mark: 70, passed: false }, passed, passed]
  if reviews(api) != expected { panic("a game isn't judged on the terms that it began with") }

  _ = exec.stop(server, :kill, 0s)
  server = start()
  if reviews(api) != expected { panic("a restart changed a game's terms") }
  _ = exec.stop(server, :term, 10s)
}
