// Checks that games which were begun while the pass mark was 50 keep those terms, and that their
// retries have today's.
import exec
import io
import json { Json }
import settings
import web
import ./built { put, start }

// The data folder that the last build with that mark left behind, so don't make it again with a
// later one. Ann has two games of seed 1, played as in `start_with_arms`. One is finished, and the
// other is on day 10.
const old_data = embed "pass_mark_50.tar.gz"

data LoggedIn is Json { token: Text }
data Game is Json { id: Text, retry_of: Text?, today: Int? }
data Games is Json { games: List<Game> }

data Review is Json {
  score: Int,
  pass_mark: Int,
  over_limit_in_last_week: List<Text>,
  passed: Bool,
}

const doors = `{"propped":["loading_bay","east_door","yard_door","store_office","sanding_canteen","office_assembly","assembly_canteen"]}`
const fans = `{"fans":[{"from":"outdoors","to":"mill","speed":"high"},{"from":"outdoors","to":"assembly","speed":"high"}]}`

fn retry_of(game: Game) -> Text { json.object().put("retry_of", game.id).finish() }

fn start_with_arms(api: web.Client, options: Str) -> Game {
  game = api.post_json<Game>("/games", options)
  for machine in ["chipper", "rip_saw", "router", "belt_sander", "hand_sander"] {
    order = json.object().put("machine", machine).put("hood", "arm").finish()
    _ = api.post_json<Game>("/games/{game.id}/hoods", order)
  }

  put(api, "/games/{game.id}/doors", doors)
  put(api, "/games/{game.id}/fans", fans)
  game
}

fn play_out(api: web.Client, id: Str, from_day: Int) {
  for day in from_day..=20 {
    _ = api.post_json<Game>("/games/{id}/shifts", json.object().put("day", day).finish())
  }
}

// Newest first.
fn reviews(api: web.Client) -> List<Review> {
  api.get_json<Games>("/games").games.map(game => api.get_json<Review>("/games/{game.id}/review"))
}

fn main() {
  io.save("old.tar.gz", old_data)
  if exec.run("tar -xzf old.tar.gz").output_if_ok() is none { panic("the data wasn't unpacked") }

  url = settings.url("URL") else panic("URL isn't set")
  var api = web.Client { site: web.site(url) }, server = start()
  token = api.post_json<LoggedIn>("/login", `{"name":"ann","password":"a long password"}`).token
  api.auth = web.bearer_from_secret(copy token, url)

  saved = api.get_json<Games>("/games").games
  if saved.map(game => game.today) != [10, none] { panic("the old games weren't found") }
  if saved.any(game => game.retry_of is not none) { panic("an old game is shown as a retry") }

  // Nothing that was saved says whether this game's seed is a secret.
  too_soon = web.Request {
    method: "POST",
    body: :bytes("application/json", retry_of(saved[0]).into_bytes()),
  }

  :response(refused) = api.send("/games", too_soon) else panic("the server didn't reply")
  if refused.status != 409 { panic("an unfinished old game was retried") }

  play_out(api, saved[0].id, from_day: 10)
  play_out(api, start_with_arms(api, `{"seed":1}`).id, from_day: 1)
  retry = start_with_arms(api, retry_of(saved[1]))
  if retry.retry_of != saved[1].id { panic("a retry doesn't name its game") }
  play_out(api, retry.id, from_day: 1)

  passed = Review { score: 57, pass_mark: 50, over_limit_in_last_week: ["cleo"], passed: true }
  failed = Review { ..passed, pass_mark: 70, passed: false }
  expected: List<Review> = [failed, failed, passed, passed]
  if reviews(api) != expected { panic("a game isn't judged on the terms that it began with") }

  _ = exec.stop(server, :kill, 0s)
  server = start()
  if reviews(api) != expected { panic("a restart changed a game's terms") }
  _ = exec.stop(server, :term, 10s)
}
