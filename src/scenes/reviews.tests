// The review's figures, and what it takes to pass.
import server/scenarios { Reply, TestClient }
import ../factory { Door, Machine }
import ../main { with_server }
import ./helpers/readings { micrograms, micrograms_on, verdict }
import ./helpers/requests {
  blow_into, buy, buy_booths, finish_month, new_game, new_player, prop, work,
}

test "the review is sent with the figures that were worked out apart from the code" with scenarios {
  with_server(() => {
    ann = new_player("ann")
    review = finish_month(ann, new_game(ann, seed: 7))
    expect review.text_at("worst_worker") == "ada" and review.text_at("workers.7.worker") == "hana"
    expect review.json_at("machines.1") == `{"machine":"rip_saw","percent_of_usual_dust":400}`
    expect review.int_at("workers.7.percent_of_usual_closeness") == 130

    // figures/shifts.py gives Ada 8.340 mg/m³ on day 10.
    expect (micrograms(review, "workers.0.daily_mg_m3.9") - 8_340).abs() <= 10
    averages = List.filled_by(8, at => micrograms(review, "workers.{at}.average_mg_m3"))
    expect micrograms(review, "factory_average_mg_m3") == averages.sum() / 8
    expect micrograms(review, "worst_if_nothing_done_mg_m3") == averages[0]
  })
}

// Plays a month with five arms bought on day 1, and no samples.
fn arms_review(player: TestClient, seed: Int) -> Reply {
  path = new_game(player, seed)
  for machine in Machine.all {
    if machine is not :trimmer { _ = buy(player, path, machine.name, "arm") }
  }

  blow_into(player, path, [:mill, :assembly])
  prop(player, path, Door.all.filter(door => door.from != :mill and door.to != :mill))
  finish_month(player, path)
}

test "it takes 70 to pass" with scenarios {
  with_server(() => {
    ann = new_player("ann")
    (short, enough) = (arms_review(ann, seed: 0), arms_review(ann, seed: 54))
    expect verdict(short) == "69 70 [] false" and short.json_at("worst_mg_m3") == "1.998"
    expect verdict(enough) == "70 70 [] true" and enough.json_at("worst_mg_m3") == "1.955"
  })
}

test "a good score fails if anyone was over the limit in the last week, sampled or not"
    with scenarios {
  with_server(() => {
    ann = new_player("ann")
    review = arms_review(ann, seed: 94)
    expect verdict(review) == `72 70 ["fay"] false`
    expect micrograms_on(review, "fay", 17) == 3_671 and micrograms_on(review, "fay", 19) == 3_278
    expect verdict(arms_review(ann, seed: 84)) == `73 70 ["fay","gus"] false`
  })
}

// Plays seed 7 with two booths from day 4. Every door is propped and both fans are on, except on
// one day.
fn shut_day_review(player: TestClient, shut_day: Int) -> Reply {
  path = new_game(player, seed: 7)
  for day in 1..=20 {
    if day == 1 or day == shut_day + 1 {
      prop(player, path, Door.all)
      blow_into(player, path, [:mill, :sanding])
    } else if day == shut_day {
      prop(player, path, [])
      blow_into(player, path, [])
    }

    if day == 4 { buy_booths(player, path, ["rip_saw", "trimmer"]) }
    _ = work(player, path, day)
  }

  player.get("{path}/review")
}

test "one bad day fails a month only if it's in the last week" with scenarios {
  with_server(() => {
    ann = new_player("ann")
    (early, late) = (shut_day_review(ann, shut_day: 15), shut_day_review(ann, shut_day: 16))
    expect verdict(early) == "82 70 [] true" and micrograms_on(early, "cleo", 15) == 4_193
    expect verdict(late) == `82 70 ["cleo"] false` and micrograms_on(late, "cleo", 16) == 4_244
    expect verdict(shut_day_review(ann, shut_day: 20)) == `83 70 ["cleo","dev"] false`
  })
}
