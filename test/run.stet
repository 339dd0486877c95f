// Plays as many whole months as one account may keep, against the built server. It checks that
// sampling pays, and that the games are really on the disk.
import exec
import json { Json }
import unix
import web
import ./built { buy, kill_and_restart, put, start, work }

data Sample { worker: Text, mg_m3: F64? }
data Game is Json { id: Text, samples: List<Sample> }
data Review is Json { score: Int }
data Games is Json { games: List<Review> }

// A hundred seeds, played in two ways, fill the account.
const seeds = 100

const usual_machines: Map<Text, Text> = Map.of_pairs([
  ("ada", "rip_saw"),
  ("ben", "router"),
  ("cleo", "belt_sander"),
  ("dev", "hand_sander"),
  ("eli", "trimmer"),
  ("fay", "chipper"),
])

const doors = `{"propped":["loading_bay","store_mill","mill_sanding","mill_assembly","east_door"]}`
const fans = `{"fans":[{"from":"outdoors","to":"mill","speed":"high"},{"from":"outdoors","to":"sanding","speed":"high"}]}`

type Strategy = guess | sample_first

// Buys booths for two machines: a guess on the first day, or those of the two highest samples.
fn play(api: web.Client, seed: Int, strategy: Strategy) -> Int {
  var game = api.post_json<Game>("/games", json.object().put("seed", seed).finish())
  put(api, "/games/{game.id}/doors", doors)
  put(api, "/games/{game.id}/fans", fans)
  for day in 1..=20 {
    if strategy is :guess and day == 1 { buy_booths(api, game.id, ["ada", "cleo"]) }
    if strategy is :sample_first and day == 4 {
      ranked = game.samples
        .filter_map(sample => (-(try sample.mg_m3), sample.worker))
        .sorted_by(it => it.0)
      buy_booths(api, game.id, ranked[..2].map(it => it.1))
    }

    samplers: List<Text> = if day % 2 == 1 { ["ada", "cleo", "eli"] } else { ["ben", "dev", "fay"] }
    game = json.decode<Game>(work(api, game.id, day, samplers))
  }

  api.get_json<Review>("/games/{game.id}/review").score
}

fn buy_booths(api: web.Client, id: Str, workers: [Text]) {
  for worker in workers {
    machine = usual_machines.get(worker) else panic("only machine workers are sampled")
    buy(api, id, machine, "booth")
  }
}

fn main() {
  var server = start()
  api = built.sign_in("/join")

  var guessed = List<Int>(), sampled = List<Int>()
  for seed in 0..seeds { guessed.push(play(api, seed, :guess)) }
  for seed in 0..seeds { sampled.push(play(api, seed, :sample_first)) }
  Console.print(
    "average scores: {guessed.sum() / seeds} by guessing, {sampled.sum() / seeds} by sampling"
  )
  if guessed.sum() / seeds >= 50 { panic("guessing averages 50 or more") }
  if sampled.sum() / seeds < 70 { panic("sampling doesn't pay") }

  server = kill_and_restart(server)
  listed = api.get_json<Games>("/games").games.map(game => game.score)
  if listed.reversed() != guessed + sampled { panic("a game is lost or changed") }

  // On Windows, :term is a kill.
  stopped = exec.stop(server, :term, 10s)
  if stopped is not :exited(0) and Process.system() is not :windows {
    panic("the server didn't stop cleanly")
  }
}
