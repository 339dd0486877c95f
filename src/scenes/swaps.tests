// When a job swap is accepted, and what it then does to samples, the rota and the review.
import json
import tasks
import server/scenarios { Reply, TestClient, anonymous, kill, start }
import ../main { with_server }
import ../rota { Weekday, Worker }
import ../swaps { Swap }
import ./helpers/readings { entry_of, micrograms, micrograms_on, refusal_of, verdict }
import ./helpers/requests {
  book, buy_booths, covering, finish_month, new_game, new_player, secret_game, set_swaps, work,
  work_until,
}
import ./helpers/setups { aired_game, sampled_game, two_booths_game }

// Hana covers Dev in hours 2 and 3 of every day.
const relief = Weekday.all.map(weekday => covering(:hana, :dev, [2, 3], weekday))

// A game with two booths on the morning of day 7, when Hana is first trained to relieve Dev, and
// does.
fn relieved_game(player: TestClient) -> Text {
  path = two_booths_game(player)
  booked = book(player, path, "hana", "hand_sander")
  expect booked.int_at("courses.0.ready_on_day") == 7 and booked.int_at("money_left") == 0

  work_until(player, path, 6)
  expect refusal_of(set_swaps(player, path, relief)) == "409 not_trained"
  expect player.get("{path}/rota").json_at("workers.7.trained_on") == "[]"
  work_until(player, path, 7)
  expect player.get("{path}/rota").json_at("workers.7.trained_on") == `["hand_sander"]`
  expect set_swaps(player, path, relief).json_at("swaps") == json.encode(relief)
  path
}

// The figures for swapped workers were worked out apart from the program, to within 3 µg/m³.
fn is_near(found: Int, expected: Int) -> Bool { (found - expected).abs() <= 3 }

test "a swap waits for the lab, and then shares out a job" with scenarios {
  with_server(() => {
    ann = new_player("ann")
    path = sampled_game(ann)
    plan = `{"swaps":[{"weekday":"friday","hours":[1,2],"worker":"dev","cover":"gus"}]}`
    expect refusal_of(ann.put("{path}/swaps", plan)) == "409 no_evidence"
    work_until(ann, path, 4)
    buy_booths(ann, path, ["router", "chipper"])
    expect "\{\"swaps\":{ann.put("{path}/swaps", plan).json_at("swaps")}}" == plan

    (swapped, base) = (finish_month(ann, path), finish_month(ann, two_booths_game(ann)))
    expect verdict(base) == `60 70 ["dev"] false` and swapped.int_at("score") == 63
    expect micrograms_on(base, "dev", 5) == 2_493
      and is_near(micrograms_on(swapped, "dev", 5), 1_756)
    expect micrograms_on(base, "gus", 5) == 275 and is_near(micrograms_on(swapped, "gus", 5), 1_286)
  })
}

test "a swap needs a high result for its worker, and then training for both" with scenarios {
  with_server(() => {
    ann = new_player("ann")
    path = two_booths_game(ann)
    before = ann.get(path).body
    (unproven, untrained) = (covering(:gus, :cleo, [1]), covering(:gus, :dev, [2], :monday))
    lists: List<(List<Swap>, Text)> = [
      ([unproven], "409 no_evidence"),
      ([covering(:hana, :cleo, [1])], "409 no_evidence"),
      ([covering(:ada, :gus, [4])], "409 no_evidence"),  // Nobody sampled his worst day.
      ([covering(:dev, :gus, [1])], "409 no_evidence"),  // The cover's result doesn't count.
      ([untrained], "409 not_trained"),                  // Dev would be on the rip saw.
      ([covering(:hana, :dev, [7, 8])], "409 not_trained"),
      // It's the order of the rules that decides, and not that of the swaps.
      ([untrained, unproven], "409 no_evidence"),
      ([untrained, unproven, covering(:hana, :dev, [4])], "400 on_break"),
    ]

    for (wanted, refusal) in lists { expect refusal_of(set_swaps(ann, path, wanted)) == refusal }
    expect ann.get(path).body == before
  })
}

test "a cover's own high result is evidence for them, once it's back" with scenarios {
  (covers_dev, result, on_day_7) = each((true, "1.843", 200), (false, "1.204", 409))
  with_server(() => {
    ann = new_player("ann")
    path = aired_game(ann, seed: 148)
    _ = book(ann, path, "hana", "hand_sander")
    _ = work(ann, path, 1)
    _ = work(ann, path, 2, ["dev"])
    expect work(ann, path, 3).json_at("samples.0.mg_m3") == "2.389"
    if covers_dev {
      expect set_swaps(ann, path, [covering(:hana, :dev, [1, 2, 3, 5])]).status() == 200
    }

    _ = work(ann, path, 4)
    _ = work(ann, path, 5, ["hana"])
    wanted = covering(:fay, :hana, [1], :monday)
    expect refusal_of(set_swaps(ann, path, [wanted])) == "409 no_evidence"

    expect work(ann, path, 6).json_at("samples.1.mg_m3") == result
    reply = set_swaps(ann, path, [wanted])
    expect reply.status() == on_day_7
    if on_day_7 == 409 { expect reply.text_at("error") == "no_evidence" }
  })
}

test "exactly 1.500 isn't over the action level" with scenarios {
  (seed, result, status) = each((1_192, "1.500", 409), (1_142, "1.501", 200))
  with_server(() => {
    ann = new_player("ann")
    path = aired_game(ann, seed)
    _ = work(ann, path, 1, ["dev"])
    expect work(ann, path, 2).json_at("samples.0.mg_m3") == result
    reply = set_swaps(ann, path, [covering(:gus, :dev, [1, 2])])
    expect reply.status() == status and (status == 200 or reply.text_at("error") == "no_evidence")
  })
}

test "a list of swaps that doesn't fit is told why, even with no evidence yet" with scenarios {
  with_server(() => {
    ann = new_player("ann")
    lists: List<(List<Swap>, Text)> = [
      ([covering(:gus, :dev, [9])], "400 bad_hours"),
      ([covering(:gus, :dev, [1, 2, 3, 6, 7])], "400 too_many_hours"),
      ([covering(:dev, :dev, [1])], "400 own_cover"),
      ([covering(:gus, :dev, [1]), covering(:hana, :dev, [1])], "400 swapped_twice"),
    ]

    for path in [new_game(ann), secret_game(ann)] {
      for (wanted, refusal) in lists { expect refusal_of(set_swaps(ann, path, wanted)) == refusal }
    }
  })
}

test "swaps that don't fit get 400, and the last ones stand" with scenarios {
  with_server(() => {
    ann = new_player("ann")
    path = relieved_game(ann)
    before = ann.get(path).body
    (longest, other) = (covering(:hana, :dev, [1, 2, 3, 5]), covering(:ada, :fay, [3]))
    bad_hours: List<List<Int>> = [[], [0], [9], [2, 2], [4], [6], [1, 2, 3, 5, 7]]
    misfits: List<List<Swap>> = [
      [covering(:dev, :dev, [2])],
      [covering(:hana, :dev, [2]), covering(:gus, :dev, [2])],
      [longest, other],
    ]

    for wanted in misfits + bad_hours.map(hours => List.filled(1, covering(:hana, :dev, hours))) {
      expect set_swaps(ann, path, wanted).status() == 400 and ann.get(path).body == before
    }

    for swap in [longest, other, covering(:hana, :dev, [3, 1])] {
      expect set_swaps(ann, path, [swap]).json_at("swaps") == json.encode([swap])
    }
  })
}

test "a swap that races a shift is made for all of that shift, or none of it" with scenarios {
  with_server(() => {
    ann = new_player("ann")
    path = two_booths_game(ann)
    work_until(ann, path, 5)
    replies = simulate(only: [], () => tasks.map_index(3, at => match at {
      0 => work(ann, path, 5, ["dev"])
      1 => set_swaps(ann, path, [covering(:gus, :dev, [1, 2])])
      else => book(ann, path, "hana", "router")
    }))

    expect replies.all(reply => reply.status() == 200)
    saved = work(ann, path, 6)
    expect saved.int_at("swaps.size") == 1 and saved.int_at("courses.size") == 1
    was_in_time = replies[1].int_at("today") == 5
    expect is_near(micrograms(saved, "samples.6.mg_m3"), if was_in_time { 1_756 } else { 2_493 })
  })
}

test "whatever fails, an accepted swap is kept" with scenarios {
  with_server(() => {
    ann = new_player("ann")
    path = two_booths_game(ann)
    (before, wanted) = (ann.get(path).body, covering(:gus, :dev, [1, 2]))
    reply = simulate(() => set_swaps(ann, path, [wanted]))
    saved = ann.get(path).body
    if reply.end is :status(200) { expect saved == reply.body }

    resent = set_swaps(ann, path, [wanted])
    expect resent.int_at("swaps.size") == 1 and (saved == before or saved == resent.body)
  })
}

// A Tuesday with Hana's relief.
const devs_tasks = `["glue","desk","stock","rest","finish","glue","glue","finish"]`
const hanas_tasks = `["desk","finish","finish","desk","desk","rest","inspect","desk"]`

test "samplers and the game's rota follow a swap, and the handbook doesn't" with scenarios {
  with_server(() => {
    ann = new_player("ann")
    handbook = anonymous().get("/factory")
    expect ann.get("{new_game(ann)}/rota").json_at("workers") == handbook.json_at("workers")

    path = relieved_game(ann)
    at_lab = work(ann, path, 7, ["dev", "hana"])
    expect at_lab.json_at("samples.6.tasks") == devs_tasks
    expect at_lab.json_at("samples.7.tasks") == hanas_tasks
    expect at_lab.json_at("samples.6.mg_m3") == "null"

    // Dev's first sample is from the Tuesday before the swap.
    expect at_lab.json_at("samples.4.tasks") == handbook.json_at("workers.3.hours.tuesday")

    shown = ann.get("{path}/rota")
    expect shown.json_at("workers.3.hours.tuesday") == devs_tasks
    expect shown.json_at("workers.7.hours.tuesday") == hanas_tasks
    expect anonymous().get("/factory").body == handbook.body

    back = work(ann, path, 8)
    expect is_near(micrograms(back, "samples.6.mg_m3"), 963)
    expect is_near(micrograms(back, "samples.7.mg_m3"), 651)
    expect set_swaps(ann, path, relief).status() == 200  // His old result still counts.
  })
}

// One of a worker's figures in a review, in µg/m³.
fn figure_of(review: Reply, worker: Str, name: Str) -> Int {
  micrograms(review, "{entry_of(review, worker)}.{name}")
}

fn hours_swapped(review: Reply) -> List<Int> {
  Worker.all.map(worker => review.int_at("{entry_of(review, worker.name)}.hours_swapped"))
}

test "relief passes a month that would have failed, and the review shows who paid" with scenarios {
  with_server(() => {
    ann = new_player("ann")
    (review, base) =
      (finish_month(ann, relieved_game(ann)), finish_month(ann, two_booths_game(ann)))
    expect verdict(review) == "71 70 [] true"
    expect review.int_at("score_without_swaps") == 60 and base.int_at("score_without_swaps") == 60
    expect review.json_at("worst_if_nothing_done_mg_m3") == "13.639"
    expect hours_swapped(review) == [0, 0, 0, 28, 0, 0, 0, 28] and hours_swapped(base) == [0; 8]

    expect is_near(figure_of(review, "dev", "average_mg_m3"), 1_874)
    expect is_near(figure_of(review, "hana", "average_mg_m3"), 722)
    expect ["dev", "gus", "hana"].map(
      name => figure_of(review, name, "average_without_swaps_mg_m3")
    ) == [2_425, 1_308, 379]

    largest = "{entry_of(review, "hana")}.sources.0"
    expect review.text_at("{largest}.machine") == "hand_sander"
    expect review.text_at("{largest}.route") == "close_up"
    expect is_near(micrograms(review, "{largest}.mg_m3"), 242)

    for name in ["ada", "ben", "cleo", "eli", "fay", "gus"] {
      expect review.json_at(entry_of(review, name)) == base.json_at(entry_of(base, name))
    }
  })
}

test "clearing the swaps ends them, and leaves the days that were worked" with scenarios {
  with_server(() => {
    ann = new_player("ann")
    path = relieved_game(ann)
    _ = work(ann, path, 7, ["dev", "hana"])
    work_until(ann, path, 16)
    expect set_swaps(ann, path, []).json_at("swaps") == "[]"
    kill()
    start([])

    review = finish_month(ann, path)
    expect verdict(review) == `67 70 ["dev"] false` and micrograms_on(review, "dev", 18) == 3_190
    expect is_near(figure_of(review, "dev", "average_mg_m3"), 2_061)
    expect hours_swapped(review) == [0, 0, 0, 18, 0, 0, 0, 18]
    expect ann.get(path).json_at("samples.6.tasks") == devs_tasks
    expect ann.get(path).json_at("samples.7.tasks") == hanas_tasks

    late = [
      set_swaps(ann, path, relief),
      set_swaps(ann, path, [covering(:dev, :dev, [9])]),
      book(ann, path, "hana", "router"),
      book(ann, path, "gus", "router"),
    ]

    expect late.all(reply => refusal_of(reply) == "409 month_is_over")
  })
}
