// Another go at an earlier game's factory.
import json
import tasks
import server/scenarios { Reply, TestClient, kill, start }
import ../main { with_server }
import ./helpers/readings { outcome, refusal_of }
import ./helpers/requests {
  book, buy, buy_booths, covering, finish_month, id_of, new_game, new_player, path_of, retry,
  secret_game, set_swaps, work, work_until,
}
import ./helpers/setups { air_out, aired_game, sampled_game }

// Plays an aired month with booths on the router and one more machine, and returns its review.
fn two_booths_review(player: TestClient, path: Str, machine: Str) -> Reply {
  air_out(player, path)
  buy_booths(player, path, ["router", machine])
  finish_month(player, path)
}

// A finished game that has a booth on the wrong machine.
fn first_go(player: TestClient) -> Text {
  path = new_game(player, seed: 148)
  expect outcome(two_booths_review(player, path, "chipper")) == `61 false "dev" 2.374`
  path
}

fn is_untouched(game: Reply) -> Bool {
  parts = ["hoods", "fans", "propped", "swaps", "courses", "samples"]
  game.int_at("today") == 1
    and game.int_at("money_left") == 3_000
    and parts.all(part => game.json_at(part) == "[]")
}

// One field of each game in the list, as JSON, newest first.
fn listed_as(player: TestClient, name: Str) -> List<Text> {
  listed = player.get("/games")
  List.filled_by(listed.int_at("games.size"), at => listed.json_at("games.{at}.{name}"))
}

test "a retry starts afresh in the same factory, and leaves the first go as it was" with scenarios {
  with_server(() => {
    ann = new_player("ann")
    first = first_go(ann)
    (game, review) = (ann.get(first).body, ann.get("{first}/review").body)

    started = retry(ann, first)
    same = path_of(started)
    expect same != first and started.text_at("retry_of") == id_of(first) and is_untouched(started)
    expect refusal_of(ann.get("{same}/review")) == "409 month_not_over"
    expect two_booths_review(ann, same, "chipper").body == review

    better = two_booths_review(ann, path_of(retry(ann, first)), "hand_sander")
    expect outcome(better) == `82 true "fay" 1.386`
    expect ann.get(first).body == game and ann.get("{first}/review").body == review
    expect listed_as(ann, "score") == ["82", "61", "61"]
    first_id = json.quote(id_of(first))
    expect listed_as(ann, "retry_of") == [first_id, first_id, "null"]
  })
}

test "a secret game can be retried once its month is over, and no sooner" with scenarios {
  with_server(() => {
    ann = new_player("ann")
    secret = secret_game(ann)
    for day in 1..=20 {
      expect refusal_of(retry(ann, secret)) == "409 month_not_over"
      _ = work(ann, secret, day)
    }

    expect listed_as(ann, "retry_of") == ["null"]
    expect finish_month(ann, path_of(retry(ann, secret))).body == ann.get("{secret}/review").body
  })
}

test "a game with a given seed can be retried on any day, and so can a retry" with scenarios {
  with_server(() => {
    ann = new_player("ann")
    given = sampled_game(ann)
    before = ann.get(given).body
    again = path_of(retry(ann, path_of(retry(ann, given))))
    expect outcome(two_booths_review(ann, again, "hand_sander")) == `82 true "fay" 1.386`
    expect ann.get(given).body == before

    secret = secret_game(ann)
    review = finish_month(ann, secret)
    expect finish_month(ann, path_of(retry(ann, path_of(retry(ann, secret))))).body == review.body
  })
}

test "a retry has none of the first go's swaps, training or evidence" with scenarios {
  with_server(() => {
    ann = new_player("ann")
    (first, swap) = (aired_game(ann, seed: 148), covering(:gus, :dev, [1, 2]))
    _ = work(ann, first, 1)
    _ = work(ann, first, 2, ["dev"])
    expect work(ann, first, 3).json_at("samples.0.mg_m3") == "2.389"
    expect book(ann, first, "hana", "hand_sander").status() == 200
    expect set_swaps(ann, first, [swap]).status() == 200
    work_until(ann, first, 21)

    started = retry(ann, first)
    again = path_of(started)
    expect is_untouched(started) and ann.get("{again}/rota").json_at("workers.7.trained_on") == "[]"
    expect refusal_of(set_swaps(ann, again, [swap])) == "409 no_evidence"
  })
}

test "a retry of a retry names that one, and outlasts both earlier games" with scenarios {
  with_server(() => {
    ann = new_player("ann")
    first = first_go(ann)
    second = path_of(retry(ann, first))
    _ = two_booths_review(ann, second, "hand_sander")
    started = retry(ann, second)
    third = path_of(started)
    expect started.text_at("retry_of") == id_of(second)

    for path in [first, second] { expect ann.delete(path).status() == 204 }
    kill()
    start([])
    expect ann.get(third).body == started.body
    expect two_booths_review(ann, third, "hand_sander").int_at("score") == 82
    expect listed_as(ann, "retry_of") == [json.quote(id_of(second))]
    deleted = retry(ann, first)
    expect deleted.status() == 404 and deleted.body == retry(ann, "nope").body
  })
}

test "a retry needs the id of one of my games, and no seed" with scenarios {
  with_server(() => {
    (ann, bo) = (new_player("ann"), new_player("bo"))
    (first, secret) = (first_go(ann), secret_game(ann))
    missing = retry(bo, "nope")
    for id in [id_of(first), id_of(secret), "", "\0", "é".repeat(30_000)] {
      refused = retry(bo, id)
      expect refused.status() == 404 and refused.body == missing.body
    }

    first_id = json.quote(id_of(first))
    for id in [first_id, `"nope"`, `""`] {
      expect refusal_of(ann.post("/games", "\{\"retry_of\":{id},\"seed\":148}"))
        == "400 retry_with_seed"
    }

    for id in ["7", "true", "[{first_id}]", `{}`] {
      expect ann.post("/games", "\{\"retry_of\":{id}}").status() == 400
    }

    expect listed_as(ann, "id").size == 2 and listed_as(bo, "id").is_empty()
    expect ann.post("/games", `{"retry_of":null,"seed":148}`).json_at("retry_of") == "null"
    expect ann.post("/games", "\{\"retry_of\":{first_id},\"seed\":null}").json_at("retry_of")
      == first_id
  })
}

test "a retry counts toward my 200 games" with scenarios {
  with_server(() => {
    ann = new_player("ann")
    first = first_go(ann)
    others = List.filled_by(199, _ => new_game(ann))
    refused = retry(ann, first)
    expect refused.status() == 409 and refused.body == ann.post("/games", `{}`).body
    expect listed_as(ann, "id").size == 200

    _ = ann.delete(others[0])
    expect retry(ann, first).status() == 201 and ann.post("/games", `{}`).status() == 409
  })
}

test "a retry's own refusals come before the limit of 200 games" with scenarios {
  with_server(() => {
    bo = new_player("bo")
    secret = secret_game(bo)
    for _ in 0..199 { _ = new_game(bo) }
    expect refusal_of(retry(bo, secret)) == "409 month_not_over"
    expect retry(bo, "nope").status() == 404
    refused = bo.post("/games", `{}`)
    expect refused.status() == 409
      and refused.contains("You have too many games. Delete one first.")
  })
}

test "retries that arrive with a move and a deletion start afresh, or not at all" with scenarios {
  with_server(() => {
    ann = new_player("ann")
    first = new_game(ann)
    replies = simulate(only: [], () => tasks.map_index(4, at => match at {
      0 | 1 => retry(ann, first)
      2 => buy(ann, first, "router", "booth")
      else => ann.delete(first)
    }))

    started = replies[..2].filter(reply => reply.status() != 404)
    expect started.all(reply => is_untouched(ann.get(path_of(reply))))
    expect listed_as(ann, "retry_of") == List.filled(started.size, json.quote(id_of(first)))
  })
}

test "whatever fails, an accepted retry is kept, and one idempotency key starts only one"
    with scenarios {
  with_server(() => {
    ann = new_player("ann")
    first = new_game(ann)
    (before, keyed) = (work(ann, first, 1, ["ada"]).body, ann.with_header("idempotency-key", "k"))
    reply = simulate(() => retry(keyed, first))
    if reply.end is :status(201) { expect ann.get(path_of(reply)).body == reply.body }

    expect is_untouched(ann.get(path_of(retry(keyed, first))))
    expect listed_as(ann, "retry_of") == [json.quote(id_of(first)), "null"]
    expect ann.get(first).body == before
  })
}
