// The handbook, and starting, listing and deleting games.
import server/scenarios { anonymous, kill, start }
import ../main { with_server }
import ./helpers/requests { book, buy, mill_fan, new_game, new_player, set_swaps, work, work_until }

test "anyone can read the handbook" with scenarios {
  with_server(() => {
    handbook = anonymous().get("/factory")
    expect handbook.int_at("rooms.size") == 6 and handbook.int_at("month.size") == 20
    expect handbook.json_at("doors.0.between") == `["outdoors","store"]`
    expect handbook.text_at("workers.0.hours.monday.0") == "saw"
    expect handbook.text_at("workers.0.hours.friday.6") == "chip"
    expect handbook.json_at("workers.0.trained_on") == `["chipper","rip_saw"]`
    expect handbook.text_at("month.1.weekday") == "tuesday"
    expect ["budget", "samplers", "lab_days", "fans"].map(name => handbook.int_at(name))
      == [3_000, 3, 2, 2]
    expect handbook.json_at("exposure_limit_mg_m3") == "3.000"
    expect handbook.int_at("pass_mark") == 70 and handbook.int_at("last_week_from_day") == 16
    expect handbook.json_at("action_level_mg_m3") == "1.500" and handbook.int_at("swap_hours") == 4
    expect handbook.int_at("courses") == 2 and handbook.int_at("course_days") == 3
    expect handbook.json_at("hoods.0")
      == `{"hood":"arm","price":600,"flow_m3_h":400,"best_capture_percent":60}`
    expect handbook.json_at("machines.0")
      == `{"machine":"chipper","room":"store","usual_dust_mg_h":1500}`
  })
}

test "starting a game takes an account, and a seed that's in range" with scenarios {
  with_server(() => {
    expect anonymous().post("/games", `{}`).status() == 401
    ann = new_player("ann")
    expect ann.post("/games", `{"seed":999999999999999}`).status() == 201
    expect ann.post("/games", `{"seed":1000000000000000}`).status() == 400
    expect ann.post("/games", `{"seed":-1}`).status() == 400
  })
}

test "a game is started once for each idempotency key, even across a crash" with scenarios {
  with_server(() => {
    ann = new_player("ann").with_header("idempotency-key", "k")
    id = ann.post("/games", `{}`).text_at("id")
    kill()
    start([])
    expect ann.post("/games", `{}`).text_at("id") == id
  })
}

test "games are listed newest first, with a score once they're over" with scenarios {
  with_server(() => {
    ann = new_player("ann")
    (first, second) = (new_game(ann), new_game(ann))
    work_until(ann, first, 21)
    listed = ann.get("/games")
    expect listed.int_at("games.0.today") == 1 and listed.json_at("games.0.score") == "null"
    expect listed.int_at("games.1.score") == ann.get("{first}/review").int_at("score")

    expect ann.delete(second).status() == 204
    expect ann.get(second).status() == 404 and ann.get("/games").int_at("games.size") == 1
  })
}

test "a player with 200 games can play on, but has to delete one to start another" with scenarios {
  with_server(() => {
    ann = new_player("ann")
    paths = List.filled_by(200, _ => new_game(ann))
    refused = ann.post("/games", `{}`)
    expect refused.status() == 409 and refused.contains("Delete one first.")
    expect work(ann, paths[0], 1).status() == 200

    _ = ann.delete(paths[1])
    expect ann.post("/games", `{}`).status() == 201
  })
}

test "someone else's game is as good as missing" with scenarios {
  with_server(() => {
    (ann, bo) = (new_player("ann"), new_player("bo"))
    path = new_game(ann)
    before = ann.get(path).body
    tries = [
      bo.get(path),
      bo.get("{path}/air"),
      bo.get("{path}/rota"),
      bo.get("{path}/review"),
      buy(bo, path, "trimmer", "arm"),
      bo.put("{path}/fans", mill_fan),
      bo.put("{path}/doors", `{"propped":["east_door"]}`),
      set_swaps(bo, path, []),
      book(bo, path, "hana", "chipper"),
      work(bo, path, 1),
      bo.delete(path),
    ]

    expect tries.all(reply => reply.status() == 404)
    expect bo.get("/games").int_at("games.size") == 0 and ann.get(path).body == before
  })
}
