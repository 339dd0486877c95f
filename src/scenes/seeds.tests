// Factories with a seed and without one, and which games a tutor can grade.
import server/scenarios { Reply, TestClient, kill, start }
import ../conditions { Seed }
import ../main { with_server }
import ./helpers/readings { micrograms, micrograms_on, outcome, refusal_of }
import ./helpers/requests {
  finish_month, id_of, new_game, new_player, path_of, retry, secret_game, work,
}

const probe_fans = `{"fans":[{"from":"sanding","to":"outdoors","speed":"high"},{"from":"assembly","to":"outdoors","speed":"high"}]}`
const probed: List<Text> = ["ada", "ben", "fay"]

// Works a new game's first five days in the way that gives most away: the doors are shut, both fans
// blow out, and the same three people wear samplers on days 2 to 4.
fn probe(player: TestClient, path: Str) {
  expect player.put("{path}/fans", probe_fans).status() == 200
  for day in 1..=5 {
    expect work(player, path, day, if 2 <= day <= 4 { probed } else { [] }).status() == 200
  }
}

// A probe's nine results, in µg/m³.
fn probe_results(game: Reply) -> List<Int> {
  List.filled_by(9, at => micrograms(game, "samples.{at}.mg_m3"))
}

test "a given seed plays as it always has, and is in its review and its retry's" with scenarios {
  with_server(() => {
    ann = new_player("ann")
    path = new_game(ann, seed: 726_598_447_278)
    probe(ann, path)
    review = finish_month(ann, path)
    expect probe_results(ann.get(path))
      == [3_405, 3_109, 7_518, 3_404, 2_823, 2_725, 3_334, 2_919, 8_157]
    expect outcome(review) == `21 false "fay" 5.696` and review.int_at("seed") == 726_598_447_278

    again = path_of(retry(ann, path))
    probe(ann, again)
    expect finish_month(ann, again).body == review.body
  })
}

test "the server deals a new factory for each secret game" with scenarios {
  with_server(() => {
    ann = new_player("ann")
    reviews = List.filled_by(2, _ => finish_month(ann, secret_game(ann)))
    expect reviews[0].body != reviews[1].body
  })
}

// Whoever found a secret game's seed by searching could rehearse it, so there mustn't be one.
test "a secret game has no seed, and keeps its factory across a crash" with scenarios {
  options = each(`{}`, `{"seed":null}`)
  with_server(() => {
    ann = new_player("ann")
    path = path_of(ann.post("/games", options))
    probe(ann, path)
    results = probe_results(ann.get(path))
    kill()
    start([])
    expect probe_results(ann.get(path)) == results
    expect refusal_of(ann.get("{path}/review")) == "409 month_not_over"
    expect refusal_of(retry(ann, path)) == "409 month_not_over"

    review = finish_month(ann, path)
    expect review.json_at("seed") == "null" and ann.get(path).json_at("retry_of") == "null"
    expect results == List.filled_by(9, at => micrograms_on(review, probed[at % 3], 2 + at / 3))
  })
}

test "a secret factory lives on in its retries, still with no seed" with scenarios {
  with_server(() => {
    ann = new_player("ann")
    first = secret_game(ann)
    probe(ann, first)
    review = finish_month(ann, first)
    second = path_of(retry(ann, first))
    expect ann.delete(first).status() == 204
    kill()
    start([])

    for path in [second, path_of(retry(ann, second))] {
      probe(ann, path)
      again = finish_month(ann, path)
      expect again.body == review.body and again.json_at("seed") == "null"
      expect ann.get(path).json_at("retry_of") != "null"
    }
  })
}

// README.md's rule for telling which scores to grade.
fn tutor_would_grade(player: TestClient, path: Str) -> Bool {
  player.get("{path}/review").json_at("seed") == "null"
    and player.get(path).json_at("retry_of") == "null"
}

test "a tutor can tell a secret game from a rehearsed one" with scenarios {
  with_server(() => {
    ann = new_player("ann")
    (secret, rehearsed) = (secret_game(ann), new_game(ann))
    for path in [secret, rehearsed] { _ = finish_month(ann, path) }
    expect tutor_would_grade(ann, secret) and not tutor_would_grade(ann, rehearsed)
  })
}

// A way to start a game. The last two go by an earlier game, and ask for just what it showed.
type Start = unseeded | seeded(Seed) | retrying(u8) | with_seed_of(u8)

test "however games are started, a tutor grades just the first goes at new factories" (
  starts: [Start; 5],
) with scenarios {
  set_time_limit(120s)
  with_server(() => {
    ann = new_player("ann")
    var paths = List<Text>(), reviews = List<Reply>()
    for how in [Start.unseeded] + starts[..] {
      options = match how {
        :unseeded => `{}`
        :seeded(seed) => "\{\"seed\":{seed}}"
        :retrying(at) => "\{\"retry_of\":\"{id_of(paths[at % paths.size])}\"}"
        :with_seed_of(at) => "\{\"seed\":{reviews[at % paths.size].json_at("seed")}}"
      }

      path = path_of(ann.post("/games", options))
      review = finish_month(ann, path)
      was_seen = reviews.any(earlier => earlier.json_at("workers") == review.json_at("workers"))
      expect tutor_would_grade(ann, path) == (how is not :seeded(_) and not was_seen)
      paths.push(path)
      reviews.push(review)
    }
  })
}
