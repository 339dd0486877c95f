// Checks that games which were begun while the pass mark was 50 keep those terms, and that their
// retries have today's.
import exec
import json { Json }
import web
import ./built { buy, kill_and_restart, put, work }
import ./old_data { Game, is_too_soon_to_retry, retry_of }

// From the last build with that mark. Ann has two games of seed 1, played as in `start_with_arms`.
// One is finished, and the other is on day 10.
const archive = embed "pass_mark_50.tar.gz"

data Review is Json {
  score: Int,
  pass_mark: Int,
  over_limit_in_last_week: List<Text>,
  passed: Bool,
}

const doors = `{"propped":["loading_bay","east_door","yard_door","store_office","sanding_canteen","office_assembly","assembly_canteen"]}`
const fans = `{"fans":[{"from":"outdoors","to":"mill","speed":"high"},{"from":"outdoors","to":"assembly","speed":"high"}]}`

fn start_with_arms(api: web.Client, options: Str) -> Game {
  game = api.post_json<Game>("/games", options)
  for machine in ["chipper", "rip_saw", "router", "belt_sander", "hand_sander"] {
    buy(api, game.id, machine, "arm")
  }

  put(api, "/games/{game.id}/doors", doors)
  put(api, "/games/{game.id}/fans", fans)
  game
}

fn play_out(api: web.Client, id: Str, from_day: Int) {
  for day in from_day..=20 { _ = work(api, id, day) }
}

// Newest first.
fn reviews(api: web.Client) -> List<Review> {
  old_data.games(api).map(game => api.get_json<Review>("/games/{game.id}/review"))
}

fn main() {
  var (server, api) = old_data.open(archive)
  saved = old_data.games(api)
  if saved.map(game => game.today) != [10, none] { panic("the old games weren't found") }
  if saved.any(game => game.retry_of is not none) { panic("an old game is shown as a retry") }

  // Nothing that was saved says whether this game's seed is a secret.
  if not is_too_soon_to_retry(api, saved[0]) { panic("an unfinished old game was retried") }

  play_out(api, saved[0].id, from_day: 10)
  play_out(api, start_with_arms(api, `{"seed":1}`).id, from_day: 1)
  retry = start_with_arms(api, retry_of(saved[1]))
  if retry.retry_of != saved[1].id { panic("a retry doesn't name its game") }
  play_out(api, retry.id, from_day: 1)

  passed = Review { score: 57, pass_mark: 50, over_limit_in_last_week: ["cleo"], passed: true }
  failed = Review { ..passed, pass_mark: 70, passed: false }
  expected: List<Review> = [failed, failed, passed, passed]
  if reviews(api) != expected { panic("a game isn't judged on the terms that it began with") }

  server = kill_and_restart(server)
  if reviews(api) != expected { panic("a restart changed a game's terms") }
  _ = exec.stop(server, :term, 10s)
}
