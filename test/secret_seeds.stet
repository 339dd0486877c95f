// Checks that secret games which were saved with a seed keep it, and that their retries do too.
import exec
import io
import json { Json }
import settings
import web
import ./built { put, start }

// The data folder that the last build with secret seeds left behind, so don't make it again with a
// later one. Ann has three games that were played as in `probe`: a finished secret one, its retry
// on day 6, and another secret one on day 6. Beside the folder are two of that build's replies.
const old_data = embed "secret_seeds.tar.gz"

data LoggedIn is Json { token: Text }
data Game is Json { id: Text, today: Int? }
data Games is Json { games: List<Game> }
data Review is Json { seed: Int }

const fans = `{"fans":[{"from":"sanding","to":"outdoors","speed":"high"},{"from":"assembly","to":"outdoors","speed":"high"}]}`

fn retry_of(game: Game) -> Text { json.object().put("retry_of", game.id).finish() }

fn review_of(api: web.Client, game: Game) -> List<u8> { api.get("/games/{game.id}/review").body }

// Plays out a month with both fans blowing out and nine samples, and returns its review.
fn probe(api: web.Client, game: Game) -> List<u8> {
  put(api, "/games/{game.id}/fans", fans)
  for day in (game.today else panic("the month is over"))..=20 {
    samplers: List<Text> = if 2 <= day <= 4 { ["ada", "ben", "fay"] } else { [] }
    shift = json.object().put("day", day).put("samplers", samplers).finish()
    _ = api.post_json<Game>("/games/{game.id}/shifts", shift)
  }

  review_of(api, game)
}

fn check_replays(api: web.Client, game: Game, review: List<u8>) {
  if review_of(api, game) != review { panic("an old game's review changed") }

  its_seed = json.encode(json.decode<Review>(review))
  for options in [its_seed, retry_of(game)] {
    again = api.post_json<Game>("/games", options)
    if probe(api, again) != review { panic("an old game's factory played differently") }
  }
}

fn main() {
  io.save("old.tar.gz", old_data)
  if exec.run("tar -xzf old.tar.gz").output_if_ok() is none { panic("the data wasn't unpacked") }

  url = settings.url("URL") else panic("URL isn't set")
  var api = web.Client { site: web.site(url) }, server = start()
  token = api.post_json<LoggedIn>("/login", `{"name":"ann","password":"a long password"}`).token
  api.auth = web.bearer_from_secret(copy token, url)

  saved = api.get_json<Games>("/games").games
  if saved.map(game => game.today) != [6, 6, none] { panic("the old games weren't found") }
  (unfinished, retry, finished) = (saved[0], saved[1], saved[2])
  if api.get("/games/{unfinished.id}").body != io.read("unfinished_game.json") {
    panic("an old game's results changed")
  }

  too_soon = web.Request {
    method: "POST",
    body: :bytes("application/json", retry_of(unfinished).into_bytes()),
  }

  :response(refused) = api.send("/games", too_soon) else panic("the server didn't reply")
  if refused.status != 409 { panic("an unfinished secret game was retried") }

  (old_review, new_review) = (io.read("finished_review.json"), probe(api, unfinished))
  if probe(api, retry) != old_review { panic("an old retry left its factory") }

  _ = exec.stop(server, :kill, 0s)
  server = start()
  check_replays(api, finished, old_review)
  check_replays(api, unfinished, new_review)
  _ = exec.stop(server, :term, 10s)
}
