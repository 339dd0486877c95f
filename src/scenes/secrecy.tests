// That samplers are a player's only way to learn anything before the review.
import json
import server/scenarios { Reply, TestClient }
import server/two_worlds
import ../factory { Machine }
import ../main { with_server }
import ../rota { Worker }
import ./helpers/requests {
  book, buy, covering, id_of, mill_fan, new_game, new_player, path_of, set_swaps, work,
}

test "without samplers, two factories look alike until the review" with scenarios {
  with_server(() => {
    ann = new_player("ann")
    paths = [new_game(ann, seed: 1), new_game(ann, seed: 2)]
    for day in 1..=20 {
      seen = paths.map(path => {
        expect ann.get("{path}/review").text_at("error") == "month_not_over"
        replies = [
          buy(ann, path, "router", "arm"),
          set_swaps(ann, path, [covering(:gus, Worker.all[day % 6], [1])]),
          book(ann, path, "hana", Machine.all[day % 6].name),
          ann.get("{path}/air"),
          ann.get("{path}/rota"),
          work(ann, path, day),
          ann.get(path),
        ]
        replies.map(reply => reply.body.replace(id_of(path), ""))
      })

      expect seen[0] == seen[1]
    }

    reviews = paths.map(path => ann.get("{path}/review"))
    expect reviews.map(review => review.int_at("seed")) == [1, 2]
    expect reviews[0].json_at("workers") != reviews[1].json_at("workers")
    expect reviews[0].int_at("workers.7.daily_mg_m3.size") == 20
    expect work(ann, paths[0], 21).text_at("error") == "month_is_over"
  })
}

// A reply, without its time and length, the game's id, or the results that are back.
fn blanked(reply: Reply, path: Str, results: [Text]) -> Text {
  var body = reply.body.replace(id_of(path), "")
  for result in results { body = body.replace("\"mg_m3\":{result}}", "}") }
  headers =
    reply.header_text.lines().filter(line => { line.cut(':').0 is not "date" | "content-length" })

  "{reply.status()} {headers} {body}"
}

test "a secret factory looks like any other, but for the results that are back" with scenarios {
  with_server(() => {
    players = [new_player("ann"), new_player("bo")]
    started = [players[0].post("/games", `{}`), players[1].post("/games", `{"seed":1}`)]
    paths = started.map(reply => path_of(reply))
    expect blanked(started[0], paths[0], []) == blanked(started[1], paths[1], [])

    for day in 1..=19 {
      seen = [0, 1].map(at => {
        (player, path) = (players[at], paths[at])
        worked = work(player, path, day, [Worker.all[day % 8].name])
        back = List.filled_by(day - 1, sample => worked.json_at("samples.{sample}.mg_m3"))
        replies = [
          worked,
          work(player, path, day),
          buy(player, path, Machine.all[day % 6].name, "arm"),
          player.put("{path}/fans", mill_fan),
          player.put("{path}/doors", `{"propped":["east_door"]}`),
          player.get(path),
          player.get("{path}/air"),
          player.get("{path}/rota"),
          player.get("{path}/review"),
          player.get("/games"),
        ]

        replies.map(reply => blanked(reply, path, back))
      })

      expect seen[0] == seen[1]
    }
  })
}

fn start_beside(teacher: TestClient, player: TestClient, options: Str, door: Text) -> Reply {
  _ = teacher.put("{new_game(teacher)}/doors", json.object().put("propped", [door]).finish())
  player.post("/games", options)
}

// This finds each route by itself, and compares headers too. The player is the outsider here, and
// it takes someone who can tell the worlds apart, so her teacher props a different door in each.
test "no route tells a player about her factory, or a sample that's at the lab" with scenarios {
  // The next shift is the last, and is meant to tell her both.
  two_worlds.run(with_server, except: ["POST /games/:id/shifts"], scene: worlds => {
    (teacher, ann) = (new_player("teacher"), new_player("ann"))
    started = worlds.secretly_either(
      owner: teacher,
      outsiders: [ann],
      () => start_beside(teacher, ann, `{}`, "east_door"),
      () => start_beside(teacher, ann, `{"seed":1}`, "yard_door"),
    )

    path = path_of(started)
    _ = buy(ann, path, "router", "arm")
    for day in 1..=18 { _ = work(ann, path, day) }
    _ = work(ann, path, 19, ["ada", "cleo", "fay"])
    for worker in [Worker.ada, :cleo, :fay] {
      _ = set_swaps(ann, path, [covering(:gus, worker, [1])])
    }

    _ = set_swaps(ann, path, [])
  })
}
