// Checks that secret games which were saved with a seed keep it, and that their retries do too.
import exec
import io
import json { Json }
import web
import ./built { kill_and_restart, put, work }
import ./old_data { Game, is_too_soon_to_retry, retry_of }

// From the last build with secret seeds. Ann has three games that were played as in `probe`: a
// finished secret one, its retry on day 6, and another secret one on day 6. Beside the data folder
// are two of that build's replies.
const archive = embed "secret_seeds.tar.gz"

data Review is Json { seed: Int }

const fans = `{"fans":[{"from":"sanding","to":"outdoors","speed":"high"},{"from":"assembly","to":"outdoors","speed":"high"}]}`

fn review_of(api: web.Client, game: Game) -> List<u8> { api.get("/games/{game.id}/review").body }

// Plays out a month with both fans blowing out and nine samples, and returns its review.
fn probe(api: web.Client, game: Game) -> List<u8> {
  put(api, "/games/{game.id}/fans", fans)
  for day in (game.today else panic("the month is over"))..=20 {
    samplers: List<Text> = if 2 <= day <= 4 { ["ada", "ben", "fay"] } else { [] }
    _ = work(api, game.id, day, samplers)
  }

  review_of(api, game)
}

fn check_replays(api: web.Client, game: Game, review: List<u8>) {
  if review_of(api, game) != review { panic("an old game's review changed") }

  its_seed = json.encode(json.decode<Review>(review))
  for options in [its_seed, retry_of(game)] {
    again = api.post_json<Game>("/games", options)
    if probe(api, again) != review { panic("an old game's factory played differently") }
  }
}

fn main() {
  var (server, api) = old_data.open(archive)
  saved = old_data.games(api)
  if saved.map(game => game.today) != [6, 6, none] { panic("the old games weren't found") }
  (unfinished, retry, finished) = (saved[0], saved[1], saved[2])
  if api.get("/games/{unfinished.id}").body != io.read("unfinished_game.json") {
    panic("an old game's results changed")
  }

  if not is_too_soon_to_retry(api, unfinished) { panic("an unfinished secret game was retried") }

  (old_review, new_review) = (io.read("finished_review.json"), probe(api, unfinished))
  if probe(api, retry) != old_review { panic("an old retry left its factory") }

  server = kill_and_restart(server)
  check_replays(api, finished, old_review)
  check_replays(api, unfinished, new_review)
  _ = exec.stop(server, :term, 10s)
}
