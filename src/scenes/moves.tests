// Hoods, fans, doors and shifts, and what happens to moves that race or are cut short.
import tasks
import server/scenarios { anonymous, kill, start, wait }
import ../conditions { Deal }
import ../controls { Controls }
import ../exposure
import ../main { with_server }
import ../rota { Worker }
import ./helpers/readings { micrograms }
import ./helpers/requests { buy, buy_booths, mill_fan, new_game, new_player, work }
import ./helpers/setups { aired_game }

test "hoods, fans and doors outlast a crash, and a refused move changes nothing" with scenarios {
  with_server(() => {
    ann = new_player("ann")
    path = new_game(ann)
    expect buy(ann, path, "router", "booth").int_at("money_left") == 1_500
    expect ann.put("{path}/fans", mill_fan).text_at("fans.0.from") == "mill"
    accepted = ann.put("{path}/doors", `{"propped":["east_door","east_door"]}`)
    expect accepted.json_at("hoods") == `[{"machine":"router","hood":"booth"}]`
    expect accepted.json_at("fans") == `[{"from":"mill","to":"outdoors","speed":"high"}]`
    expect accepted.json_at("propped") == `["east_door"]`

    expect buy(ann, path, "router", "arm").text_at("error") == "hood_is_fixed"
    expect buy(ann, path, "lathe", "arm").status() == 400
    expect ann.put("{path}/fans", mill_fan.replace("outdoors", "office")).text_at("error")
      == "no_opening"
    kill()
    start([])
    expect ann.get(path).body == accepted.body
  })
}

test "a booth takes an arm's place for the difference in price, and works that day" with scenarios {
  with_server(() => {
    ann = new_player("ann")
    path = aired_game(ann, seed: 148)
    _ = work(ann, path, 1)
    _ = work(ann, path, 2, ["dev"])
    expect buy(ann, path, "hand_sander", "arm").int_at("money_left") == 2_400
    _ = work(ann, path, 3, ["dev"])
    expect buy(ann, path, "hand_sander", "booth").int_at("money_left") == 1_500
    expect ann.get(path).json_at("hoods") == `[{"machine":"hand_sander","hood":"booth"}]`

    _ = work(ann, path, 4, ["dev"])
    back = work(ann, path, 5)
    expect List.filled_by(3, at => micrograms(back, "samples.{at}.mg_m3")) == [2_389, 2_468, 662]
  })
}

test "a move that asks for more than there is gets its own refusal" with scenarios {
  with_server(() => {
    ann = new_player("ann")
    path = new_game(ann)
    buy_booths(ann, path, ["router", "rip_saw"])
    before = ann.get(path).body
    fan = `{"from":"mill","to":"outdoors","speed":"low"}`
    refused = [
      buy(ann, path, "chipper", "arm"),
      ann.put("{path}/fans", "\{\"fans\":[{fan},{fan},{fan}]}"),
      ann.put("{path}/fans", "\{\"fans\":[{fan},{fan}]}"),
      work(ann, path, 1, ["ada", "ben", "cleo", "dev"]),
      work(ann, path, 1, ["ada", "ben", "ada"]),
      work(ann, path, 2),
    ]

    expect refused.map(reply => "{reply.status()} {reply.text_at("error")}") == [
      "409 over_budget",
      "400 too_many_fans",
      "400 opening_taken",
      "400 too_many_samplers",
      "400 sampled_twice",
      "409 wrong_day",
    ]

    expect ann.get(path).body == before
  })
}

test "the air view follows the fans" with scenarios {
  with_server(() => {
    ann = new_player("ann")
    path = new_game(ann)
    still = ann.get("{path}/air")
    _ = ann.put("{path}/fans", mill_fan)
    blown = ann.get("{path}/air")
    expect blown.text_at("rooms.1.room") == "mill"
    expect blown.int_at("rooms.1.in_m3_h") > still.int_at("rooms.1.in_m3_h") + 1_000
    expect blown.int_at("rooms.1.in_m3_h") == blown.int_at("rooms.1.out_m3_h")
  })
}

test "each day's air view has the handbook's wind, and the last one stays" with scenarios {
  with_server(() => {
    ann = new_player("ann")
    (path, handbook) = (new_game(ann), anonymous().get("/factory"))
    _ = buy(ann, path, "router", "booth")
    _ = ann.put("{path}/fans", `{"fans":[{"from":"outdoors","to":"mill","speed":"high"}]}`)
    for day in 1..=20 {
      air = ann.get("{path}/air")
      expect air.int_at("day") == day
      expect air.json_at("wind_from") == handbook.json_at("month.{day - 1}.wind_from")
      expect air.json_at("hoods") == `[{"machine":"router","capture_percent":95}]`
      _ = work(ann, path, day)
      if day == 20 { expect ann.get("{path}/air").body == air.body }
    }
  })
}

test "a sample's result is shown two days later" with scenarios {
  with_server(() => {
    ann = new_player("ann")
    path = new_game(ann)
    expect work(ann, path, 1, ["cleo"]).json_at("samples")
      == `[{"day":1,"worker":"cleo","tasks":["belt","belt","inspect","rest","belt","belt","glue","belt"],"mg_m3":null}]`
    wait(7 * 24h)  // It's the game's days that count.
    expect ann.get(path).json_at("samples.0.mg_m3") == "null"

    met = exposure.simulate_shift(Deal(1).conditions(), Controls(), 1)[Int(Worker.cleo)].level()
    expect work(ann, path, 2).json_at("samples.0.mg_m3")
      == "{met / 1_000}.{(met % 1_000).zero_pad(3)}"
    expect ann.get("{path}/air").int_at("day") == 3
  })
}

test "orders that arrive together can't overspend" with scenarios {
  with_server(() => {
    ann = new_player("ann")
    path = new_game(ann)
    machines = ["router", "rip_saw", "chipper"]
    statuses = simulate(only: [], () => {
      tasks.map_index(3, i => buy(ann, path, machines[i], "booth").status())
    })

    expect statuses.sorted() == [200, 200, 409]
    expect ann.get(path).int_at("money_left") == 0
  })
}

test "when two requests work the same day, only one does" with scenarios {
  with_server(() => {
    ann = new_player("ann")
    path = new_game(ann)
    statuses = simulate(only: [], () => tasks.map_index(2, _ => work(ann, path, 1).status()))
    expect statuses.sorted() == [200, 409] and ann.get(path).int_at("today") == 2
  })
}

test "different moves that arrive together are all kept" with scenarios {
  with_server(() => {
    ann = new_player("ann")
    path = new_game(ann)
    replies = simulate(only: [], () => tasks.map_index(4, at => match at {
      0 => buy(ann, path, "router", "booth")
      1 => ann.put("{path}/fans", mill_fan)
      2 => ann.put("{path}/doors", `{"propped":["east_door"]}`)
      else => work(ann, path, 1, ["ada"])
    }))

    expect replies.all(reply => reply.status() == 200)
    saved = ann.get(path)
    expect ["hoods", "fans", "propped", "samples"].all(part => saved.int_at("{part}.size") == 1)
  })
}

// This runs many times, with a crash, a power loss, a full disk or a failed sync at each write.
test "whatever fails, an accepted shift is kept and isn't worked twice if it's sent again"
    with scenarios {
  with_server(() => {
    ann = new_player("ann")
    path = new_game(ann)
    reply = simulate(() => work(ann, path, 1, ["ada"]))
    was_saved = ann.get(path).int_at("today") == 2
    if reply.end is :status(200) { expect was_saved }

    expect work(ann, path, 1, ["ada"]).status() == if was_saved { 409 } else { 200 }
    expect ann.get(path).int_at("today") == 2 and ann.get(path).int_at("samples.size") == 1
  })
}

test "whatever fails, any other accepted move is kept, and costs no more if it's sent again"
    with scenarios {
  (method, route, body) = each(
    ("POST", "hoods", `{"machine":"router","hood":"booth"}`),
    ("PUT", "fans", mill_fan),
    ("PUT", "doors", `{"propped":["east_door"]}`),
    ("POST", "courses", `{"worker":"hana","machine":"chipper"}`),
  )

  with_server(() => {
    ann = new_player("ann")
    path = new_game(ann)
    before = ann.get(path).body
    reply = simulate(() => ann.call(method, "{path}/{route}", body))
    saved = ann.get(path).body
    if reply.end is :status(200) { expect saved == reply.body }

    resent = ann.call(method, "{path}/{route}", body)
    expect resent.status() == 200 and resent.body != before
    expect resent.int_at("money_left") == if route == "hoods" { 1_500 } else { 3_000 }
    expect saved == before or saved == resent.body
  })
}
