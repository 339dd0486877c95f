// These tests run the real server on a simulated network, disk and clock.
import json
import tasks
import server/access_test { Customer }
import server/request_search
import server/scenarios { Reply, TestClient, anonymous, as_user, kill, start }
import server/two_worlds
import ./factory { Machine }
import ./rota { Weekday, Worker }
import ./swaps { Swap }
import ./scenes/helpers/readings {
  entry_of, micrograms, micrograms_on, outcome, refusal_of, verdict,
}
import ./scenes/helpers/requests {
  book, buy, buy_booths, covering, finish_month, id_of, leave, mill_fan, new_game, new_player,
  new_session, path_of, retry, secret_game, set_swaps, work, work_until,
}
import ./scenes/helpers/setups { air_out, aired_game, sampled_game, two_booths_game }

// Runs the real server on a simulated network, disk and clock.
pub fn with_server(scenario: fn()) { scenarios.run(main, scenario) }

// The same, with one variable in the server's environment.
pub fn with_setting(setting: Text, autostart: Bool = true, scenario: fn()) {
  scenarios.run(main, autostart: autostart, settings: [setting], scenario)
}

// The next three tests find each route by themselves.
fn set_up_customer(name: Str) -> Customer {
  (owner, spare) = (new_player(name), new_session(name))
  path = new_game(owner)
  _ = buy(owner, path, "router", "booth")
  _ = owner.put("{path}/fans", mill_fan)
  _ = work(owner, path, 1, ["ada", "ben"])
  _ = work(owner, path, 2)
  expect set_swaps(owner, path, [covering(:gus, :ada, [1])]).status() == 200
  _ = book(owner, path, "hana", "router")
  finished = new_game(owner)
  for day in 1..=20 { _ = work(owner, finished, day) }
  _ = owner.get("{finished}/review")
  expect retry(owner, finished).status() == 201

  // The twin has the owner's password, so that a copy of this request works for the owner too.
  joined = anonymous().post("/join", "name={name}2&password={name}+password", :form)
  twin = as_user("{name}2").with_login(joined)
  expect leave(twin, json.object().put("password", "{name} password").finish()).status() == 204
  Customer { people: [owner], leavers: [(spare, spare.new_request("POST", "/logout", ""))] }
}

test "each route keeps players apart" with scenarios {
  set_time_limit(5m)
  access_test.run(with_server, set_up_customer)
}

// This fails if a generated request breaks a rule in state.stet, causes a panic or gets a 500.
test "no sequence of requests breaks a rule" (seed: request_search.Seed) with scenarios {
  set_time_limit(5m)
  request_search.run(with_server, seed, set_up_customer)
}

test "nobody else can tell that Ann has a game" with scenarios {
  two_worlds.run(with_server, worlds => {
    (ann, bo) = (new_player("ann"), new_player("bo"))
    path = new_game(bo)
    _ = bo.put("{path}/doors", `{"propped":["east_door"]}`)
    _ = set_swaps(bo, path, [])
    _ = worlds.secretly(owner: ann, outsiders: [bo, anonymous()], () => ann.post("/games", `{}`))
  })
}

test "anyone can ask whether the server is up" with scenarios {
  with_server(() => { expect anonymous().get("/healthz").status() == 200 })
}

test "a game has two places on courses, and a booking that isn't needed takes none" with scenarios {
  with_server(() => {
    ann = new_player("ann")
    path = new_game(ann)
    expect book(ann, path, "gus", "router").json_at("courses") == "[]"
    hanas = `{"worker":"hana","machine":"chipper","ready_on_day":4}`
    expect book(ann, path, "hana", "chipper").json_at("courses") == "[{hanas}]"

    _ = work(ann, path, 1)
    expect book(ann, path, "hana", "chipper").json_at("courses") == "[{hanas}]"
    full = book(ann, path, "ben", "trimmer")
    bens = `{"worker":"ben","machine":"trimmer","ready_on_day":5}`
    expect full.json_at("courses") == "[{hanas},{bens}]" and full.int_at("money_left") == 3_000

    expect refusal_of(book(ann, path, "eli", "router")) == "409 no_course_left"
    expect book(ann, path, "hana", "chipper").body == full.body
    expect book(ann, path, "gus", "router").body == full.body
  })
}

test "bookings that arrive together can't take more than two places" with scenarios {
  with_server(() => {
    ann = new_player("ann")
    path = new_game(ann)
    statuses = simulate(only: [], () => {
      tasks.map_index(3, at => book(ann, path, "hana", Machine.all[at].name).status())
    })

    expect statuses.sorted() == [200, 200, 409] and ann.get(path).int_at("courses.size") == 2
  })
}

// Hana covers Dev in hours 2 and 3 of every day.
const relief = Weekday.all.map(weekday => covering(:hana, :dev, [2, 3], weekday))

// A game with two booths on the morning of day 7, when Hana is first trained to relieve Dev, and
// does.
fn relieved_game(player: TestClient) -> Text {
  path = two_booths_game(player)
  booked = book(player, path, "hana", "hand_sander")
  expect booked.int_at("courses.0.ready_on_day") == 7 and booked.int_at("money_left") == 0

  work_until(player, path, 6)
  expect refusal_of(set_swaps(player, path, relief)) == "409 not_trained"
  expect player.get("{path}/rota").json_at("workers.7.trained_on") == "[]"
  work_until(player, path, 7)
  expect player.get("{path}/rota").json_at("workers.7.trained_on") == `["hand_sander"]`
  expect set_swaps(player, path, relief).json_at("swaps") == json.encode(relief)
  path
}

// The figures for swapped workers were worked out apart from the program, to within 3 µg/m³.
fn is_near(found: Int, expected: Int) -> Bool { (found - expected).abs() <= 3 }

test "a swap waits for the lab, and then shares out a job" with scenarios {
  with_server(() => {
    ann = new_player("ann")
    path = sampled_game(ann)
    plan = `{"swaps":[{"weekday":"friday","hours":[1,2],"worker":"dev","cover":"gus"}]}`
    expect refusal_of(ann.put("{path}/swaps", plan)) == "409 no_evidence"
    work_until(ann, path, 4)
    buy_booths(ann, path, ["router", "chipper"])
    expect "\{\"swaps\":{ann.put("{path}/swaps", plan).json_at("swaps")}}" == plan

    (swapped, base) = (finish_month(ann, path), finish_month(ann, two_booths_game(ann)))
    expect verdict(base) == `60 70 ["dev"] false` and swapped.int_at("score") == 63
    expect micrograms_on(base, "dev", 5) == 2_493
      and is_near(micrograms_on(swapped, "dev", 5), 1_756)
    expect micrograms_on(base, "gus", 5) == 275 and is_near(micrograms_on(swapped, "gus", 5), 1_286)
  })
}

test "a swap needs a high result for its worker, and then training for both" with scenarios {
  with_server(() => {
    ann = new_player("ann")
    path = two_booths_game(ann)
    before = ann.get(path).body
    (unproven, untrained) = (covering(:gus, :cleo, [1]), covering(:gus, :dev, [2], :monday))
    lists: List<(List<Swap>, Text)> = [
      ([unproven], "409 no_evidence"),
      ([covering(:hana, :cleo, [1])], "409 no_evidence"),
      ([covering(:ada, :gus, [4])], "409 no_evidence"),  // Nobody sampled his worst day.
      ([covering(:dev, :gus, [1])], "409 no_evidence"),  // The cover's result doesn't count.
      ([untrained], "409 not_trained"),                  // Dev would be on the rip saw.
      ([covering(:hana, :dev, [7, 8])], "409 not_trained"),
      // It's the order of the rules that decides, and not that of the swaps.
      ([untrained, unproven], "409 no_evidence"),
      ([untrained, unproven, covering(:hana, :dev, [4])], "400 on_break"),
    ]

    for (wanted, refusal) in lists { expect refusal_of(set_swaps(ann, path, wanted)) == refusal }
    expect ann.get(path).body == before
  })
}

test "a cover's own high result is evidence for them, once it's back" with scenarios {
  (covers_dev, result, on_day_7) = each((true, "1.843", 200), (false, "1.204", 409))
  with_server(() => {
    ann = new_player("ann")
    path = aired_game(ann, seed: 148)
    _ = book(ann, path, "hana", "hand_sander")
    _ = work(ann, path, 1)
    _ = work(ann, path, 2, ["dev"])
    expect work(ann, path, 3).json_at("samples.0.mg_m3") == "2.389"
    if covers_dev {
      expect set_swaps(ann, path, [covering(:hana, :dev, [1, 2, 3, 5])]).status() == 200
    }

    _ = work(ann, path, 4)
    _ = work(ann, path, 5, ["hana"])
    wanted = covering(:fay, :hana, [1], :monday)
    expect refusal_of(set_swaps(ann, path, [wanted])) == "409 no_evidence"

    expect work(ann, path, 6).json_at("samples.1.mg_m3") == result
    reply = set_swaps(ann, path, [wanted])
    expect reply.status() == on_day_7
    if on_day_7 == 409 { expect reply.text_at("error") == "no_evidence" }
  })
}

test "exactly 1.500 isn't over the action level" with scenarios {
  (seed, result, status) = each((1_192, "1.500", 409), (1_142, "1.501", 200))
  with_server(() => {
    ann = new_player("ann")
    path = aired_game(ann, seed)
    _ = work(ann, path, 1, ["dev"])
    expect work(ann, path, 2).json_at("samples.0.mg_m3") == result
    reply = set_swaps(ann, path, [covering(:gus, :dev, [1, 2])])
    expect reply.status() == status and (status == 200 or reply.text_at("error") == "no_evidence")
  })
}

test "a list of swaps that doesn't fit is told why, even with no evidence yet" with scenarios {
  with_server(() => {
    ann = new_player("ann")
    lists: List<(List<Swap>, Text)> = [
      ([covering(:gus, :dev, [9])], "400 bad_hours"),
      ([covering(:gus, :dev, [1, 2, 3, 6, 7])], "400 too_many_hours"),
      ([covering(:dev, :dev, [1])], "400 own_cover"),
      ([covering(:gus, :dev, [1]), covering(:hana, :dev, [1])], "400 swapped_twice"),
    ]

    for path in [new_game(ann), secret_game(ann)] {
      for (wanted, refusal) in lists { expect refusal_of(set_swaps(ann, path, wanted)) == refusal }
    }
  })
}

test "swaps that don't fit get 400, and the last ones stand" with scenarios {
  with_server(() => {
    ann = new_player("ann")
    path = relieved_game(ann)
    before = ann.get(path).body
    (longest, other) = (covering(:hana, :dev, [1, 2, 3, 5]), covering(:ada, :fay, [3]))
    bad_hours: List<List<Int>> = [[], [0], [9], [2, 2], [4], [6], [1, 2, 3, 5, 7]]
    misfits: List<List<Swap>> = [
      [covering(:dev, :dev, [2])],
      [covering(:hana, :dev, [2]), covering(:gus, :dev, [2])],
      [longest, other],
    ]

    for wanted in misfits + bad_hours.map(hours => List.filled(1, covering(:hana, :dev, hours))) {
      expect set_swaps(ann, path, wanted).status() == 400 and ann.get(path).body == before
    }

    for swap in [longest, other, covering(:hana, :dev, [3, 1])] {
      expect set_swaps(ann, path, [swap]).json_at("swaps") == json.encode([swap])
    }
  })
}

test "a swap that races a shift is made for all of that shift, or none of it" with scenarios {
  with_server(() => {
    ann = new_player("ann")
    path = two_booths_game(ann)
    work_until(ann, path, 5)
    replies = simulate(only: [], () => tasks.map_index(3, at => match at {
      0 => work(ann, path, 5, ["dev"])
      1 => set_swaps(ann, path, [covering(:gus, :dev, [1, 2])])
      else => book(ann, path, "hana", "router")
    }))

    expect replies.all(reply => reply.status() == 200)
    saved = work(ann, path, 6)
    expect saved.int_at("swaps.size") == 1 and saved.int_at("courses.size") == 1
    was_in_time = replies[1].int_at("today") == 5
    expect is_near(micrograms(saved, "samples.6.mg_m3"), if was_in_time { 1_756 } else { 2_493 })
  })
}

test "whatever fails, an accepted swap is kept" with scenarios {
  with_server(() => {
    ann = new_player("ann")
    path = two_booths_game(ann)
    (before, wanted) = (ann.get(path).body, covering(:gus, :dev, [1, 2]))
    reply = simulate(() => set_swaps(ann, path, [wanted]))
    saved = ann.get(path).body
    if reply.end is :status(200) { expect saved == reply.body }

    retried = set_swaps(ann, path, [wanted])
    expect retried.int_at("swaps.size") == 1 and (saved == before or saved == retried.body)
  })
}

// A Tuesday with Hana's relief.
const devs_tasks = `["glue","desk","stock","rest","finish","glue","glue","finish"]`
const hanas_tasks = `["desk","finish","finish","desk","desk","rest","inspect","desk"]`

test "samplers and the game's rota follow a swap, and the handbook doesn't" with scenarios {
  with_server(() => {
    ann = new_player("ann")
    handbook = anonymous().get("/factory")
    expect ann.get("{new_game(ann)}/rota").json_at("workers") == handbook.json_at("workers")

    path = relieved_game(ann)
    at_lab = work(ann, path, 7, ["dev", "hana"])
    expect at_lab.json_at("samples.6.tasks") == devs_tasks
    expect at_lab.json_at("samples.7.tasks") == hanas_tasks
    expect at_lab.json_at("samples.6.mg_m3") == "null"

    // Dev's first sample is from the Tuesday before the swap.
    expect at_lab.json_at("samples.4.tasks") == handbook.json_at("workers.3.hours.tuesday")

    shown = ann.get("{path}/rota")
    expect shown.json_at("workers.3.hours.tuesday") == devs_tasks
    expect shown.json_at("workers.7.hours.tuesday") == hanas_tasks
    expect anonymous().get("/factory").body == handbook.body

    back = work(ann, path, 8)
    expect is_near(micrograms(back, "samples.6.mg_m3"), 963)
    expect is_near(micrograms(back, "samples.7.mg_m3"), 651)
    expect set_swaps(ann, path, relief).status() == 200  // His old result still counts.
  })
}

test "once the month is over, the rota shows who was trained on day 20" with scenarios {
  with_server(() => {
    ann = new_player("ann")
    path = two_booths_game(ann)
    work_until(ann, path, 17)
    _ = book(ann, path, "hana", "trimmer")
    work_until(ann, path, 18)
    expect book(ann, path, "hana", "router").int_at("courses.1.ready_on_day") == 21
    work_until(ann, path, 21)
    expect ann.get("{path}/rota").json_at("workers.7.trained_on") == `["trimmer"]`
  })
}

// One of a worker's figures in a review, in µg/m³.
fn figure_of(review: Reply, worker: Str, name: Str) -> Int {
  micrograms(review, "{entry_of(review, worker)}.{name}")
}

fn hours_swapped(review: Reply) -> List<Int> {
  Worker.all.map(worker => review.int_at("{entry_of(review, worker.name)}.hours_swapped"))
}

test "relief passes a month that would have failed, and the review shows who paid" with scenarios {
  with_server(() => {
    ann = new_player("ann")
    (review, base) =
      (finish_month(ann, relieved_game(ann)), finish_month(ann, two_booths_game(ann)))
    expect verdict(review) == "71 70 [] true"
    expect review.int_at("score_without_swaps") == 60 and base.int_at("score_without_swaps") == 60
    expect review.json_at("worst_if_nothing_done_mg_m3") == "13.639"
    expect hours_swapped(review) == [0, 0, 0, 28, 0, 0, 0, 28] and hours_swapped(base) == [0; 8]

    expect is_near(figure_of(review, "dev", "average_mg_m3"), 1_874)
    expect is_near(figure_of(review, "hana", "average_mg_m3"), 722)
    expect ["dev", "gus", "hana"].map(
      name => figure_of(review, name, "average_without_swaps_mg_m3")
    ) == [2_425, 1_308, 379]

    largest = "{entry_of(review, "hana")}.sources.0"
    expect review.text_at("{largest}.machine") == "hand_sander"
    expect review.text_at("{largest}.route") == "close_up"
    expect is_near(micrograms(review, "{largest}.mg_m3"), 242)

    for name in ["ada", "ben", "cleo", "eli", "fay", "gus"] {
      expect review.json_at(entry_of(review, name)) == base.json_at(entry_of(base, name))
    }
  })
}

test "clearing the swaps ends them, and leaves the days that were worked" with scenarios {
  with_server(() => {
    ann = new_player("ann")
    path = relieved_game(ann)
    _ = work(ann, path, 7, ["dev", "hana"])
    work_until(ann, path, 16)
    expect set_swaps(ann, path, []).json_at("swaps") == "[]"
    kill()
    start([])

    review = finish_month(ann, path)
    expect verdict(review) == `67 70 ["dev"] false` and micrograms_on(review, "dev", 18) == 3_190
    expect is_near(figure_of(review, "dev", "average_mg_m3"), 2_061)
    expect hours_swapped(review) == [0, 0, 0, 18, 0, 0, 0, 18]
    expect ann.get(path).json_at("samples.6.tasks") == devs_tasks
    expect ann.get(path).json_at("samples.7.tasks") == hanas_tasks

    late = [
      set_swaps(ann, path, relief),
      set_swaps(ann, path, [covering(:dev, :dev, [9])]),
      book(ann, path, "hana", "router"),
      book(ann, path, "gus", "router"),
    ]

    expect late.all(reply => refusal_of(reply) == "409 month_is_over")
  })
}

// Plays an aired month with booths on the router and one more machine, and returns its review.
fn two_booths_review(player: TestClient, path: Str, machine: Str) -> Reply {
  air_out(player, path)
  buy_booths(player, path, ["router", machine])
  finish_month(player, path)
}

// A finished game that has a booth on the wrong machine.
fn first_go(player: TestClient) -> Text {
  path = new_game(player, seed: 148)
  expect outcome(two_booths_review(player, path, "chipper")) == `61 false "dev" 2.374`
  path
}

fn is_untouched(game: Reply) -> Bool {
  parts = ["hoods", "fans", "propped", "swaps", "courses", "samples"]
  game.int_at("today") == 1
    and game.int_at("money_left") == 3_000
    and parts.all(part => game.json_at(part) == "[]")
}

// One field of each game in the list, as JSON, newest first.
fn listed_as(player: TestClient, name: Str) -> List<Text> {
  listed = player.get("/games")
  List.filled_by(listed.int_at("games.size"), at => listed.json_at("games.{at}.{name}"))
}

test "a retry starts afresh in the same factory, and leaves the first go as it was" with scenarios {
  with_server(() => {
    ann = new_player("ann")
    first = first_go(ann)
    (game, review) = (ann.get(first).body, ann.get("{first}/review").body)

    started = retry(ann, first)
    same = path_of(started)
    expect same != first and started.text_at("retry_of") == id_of(first) and is_untouched(started)
    expect refusal_of(ann.get("{same}/review")) == "409 month_not_over"
    expect two_booths_review(ann, same, "chipper").body == review

    better = two_booths_review(ann, path_of(retry(ann, first)), "hand_sander")
    expect outcome(better) == `82 true "fay" 1.386`
    expect ann.get(first).body == game and ann.get("{first}/review").body == review
    expect listed_as(ann, "score") == ["82", "61", "61"]
    first_id = json.quote(id_of(first))
    expect listed_as(ann, "retry_of") == [first_id, first_id, "null"]
  })
}

test "a secret game can be retried once its month is over, and no sooner" with scenarios {
  with_server(() => {
    ann = new_player("ann")
    secret = secret_game(ann)
    for day in 1..=20 {
      expect refusal_of(retry(ann, secret)) == "409 month_not_over"
      _ = work(ann, secret, day)
    }

    expect listed_as(ann, "retry_of") == ["null"]
    expect finish_month(ann, path_of(retry(ann, secret))).body == ann.get("{secret}/review").body
  })
}

test "a game with a given seed can be retried on any day, and so can a retry" with scenarios {
  with_server(() => {
    ann = new_player("ann")
    given = sampled_game(ann)
    before = ann.get(given).body
    again = path_of(retry(ann, path_of(retry(ann, given))))
    expect outcome(two_booths_review(ann, again, "hand_sander")) == `82 true "fay" 1.386`
    expect ann.get(given).body == before

    secret = secret_game(ann)
    review = finish_month(ann, secret)
    expect finish_month(ann, path_of(retry(ann, path_of(retry(ann, secret))))).body == review.body
  })
}

test "a retry has none of the first go's swaps, training or evidence" with scenarios {
  with_server(() => {
    ann = new_player("ann")
    (first, swap) = (aired_game(ann, seed: 148), covering(:gus, :dev, [1, 2]))
    _ = work(ann, first, 1)
    _ = work(ann, first, 2, ["dev"])
    expect work(ann, first, 3).json_at("samples.0.mg_m3") == "2.389"
    expect book(ann, first, "hana", "hand_sander").status() == 200
    expect set_swaps(ann, first, [swap]).status() == 200
    work_until(ann, first, 21)

    started = retry(ann, first)
    again = path_of(started)
    expect is_untouched(started) and ann.get("{again}/rota").json_at("workers.7.trained_on") == "[]"
    expect refusal_of(set_swaps(ann, again, [swap])) == "409 no_evidence"
  })
}

test "a retry of a retry names that one, and outlasts both earlier games" with scenarios {
  with_server(() => {
    ann = new_player("ann")
    first = first_go(ann)
    second = path_of(retry(ann, first))
    _ = two_booths_review(ann, second, "hand_sander")
    started = retry(ann, second)
    third = path_of(started)
    expect started.text_at("retry_of") == id_of(second)

    for path in [first, second] { expect ann.delete(path).status() == 204 }
    kill()
    start([])
    expect ann.get(third).body == started.body
    expect two_booths_review(ann, third, "hand_sander").int_at("score") == 82
    expect listed_as(ann, "retry_of") == [json.quote(id_of(second))]
    deleted = retry(ann, first)
    expect deleted.status() == 404 and deleted.body == retry(ann, "nope").body
  })
}

test "a retry needs the id of one of my games, and no seed" with scenarios {
  with_server(() => {
    (ann, bo) = (new_player("ann"), new_player("bo"))
    (first, secret) = (first_go(ann), secret_game(ann))
    missing = retry(bo, "nope")
    for id in [id_of(first), id_of(secret), "", "\0", "é".repeat(30_000)] {
      refused = retry(bo, id)
      expect refused.status() == 404 and refused.body == missing.body
    }

    first_id = json.quote(id_of(first))
    for id in [first_id, `"nope"`, `""`] {
      expect refusal_of(ann.post("/games", "\{\"retry_of\":{id},\"seed\":148}"))
        == "400 retry_with_seed"
    }

    for id in ["7", "true", "[{first_id}]", `{}`] {
      expect ann.post("/games", "\{\"retry_of\":{id}}").status() == 400
    }

    expect listed_as(ann, "id").size == 2 and listed_as(bo, "id").is_empty()
    expect ann.post("/games", `{"retry_of":null,"seed":148}`).json_at("retry_of") == "null"
    expect ann.post("/games", "\{\"retry_of\":{first_id},\"seed\":null}").json_at("retry_of")
      == first_id
  })
}

test "a retry counts toward my 200 games" with scenarios {
  with_server(() => {
    ann = new_player("ann")
    first = first_go(ann)
    others = List.filled_by(199, _ => new_game(ann))
    refused = retry(ann, first)
    expect refused.status() == 409 and refused.body == ann.post("/games", `{}`).body
    expect listed_as(ann, "id").size == 200

    _ = ann.delete(others[0])
    expect retry(ann, first).status() == 201 and ann.post("/games", `{}`).status() == 409
  })
}

test "a retry's own refusals come before the limit of 200 games" with scenarios {
  with_server(() => {
    bo = new_player("bo")
    secret = secret_game(bo)
    for _ in 0..199 { _ = new_game(bo) }
    expect refusal_of(retry(bo, secret)) == "409 month_not_over"
    expect retry(bo, "nope").status() == 404
    refused = bo.post("/games", `{}`)
    expect refused.status() == 409
      and refused.contains("You have too many games. Delete one first.")
  })
}

test "retries that arrive with a move and a deletion start afresh, or not at all" with scenarios {
  with_server(() => {
    ann = new_player("ann")
    first = new_game(ann)
    replies = simulate(only: [], () => tasks.map_index(4, at => match at {
      0 | 1 => retry(ann, first)
      2 => buy(ann, first, "router", "booth")
      else => ann.delete(first)
    }))

    started = replies[..2].filter(reply => reply.status() != 404)
    expect started.all(reply => is_untouched(ann.get(path_of(reply))))
    expect listed_as(ann, "retry_of") == List.filled(started.size, json.quote(id_of(first)))
  })
}

test "whatever fails, an accepted retry is kept, and one idempotency key starts only one"
    with scenarios {
  with_server(() => {
    ann = new_player("ann")
    first = new_game(ann)
    (before, keyed) = (work(ann, first, 1, ["ada"]).body, ann.with_header("idempotency-key", "k"))
    reply = simulate(() => retry(keyed, first))
    if reply.end is :status(201) { expect ann.get(path_of(reply)).body == reply.body }

    expect is_untouched(ann.get(path_of(retry(keyed, first))))
    expect listed_as(ann, "retry_of") == [json.quote(id_of(first)), "null"]
    expect ann.get(first).body == before
  })
}
