import ./conditions { Deal, Seed }
import ./game { Game, seeded_game }
import ./plans { Plan }
import ./score { shift_of }
import ./swaps { Swap }
import ./terms { Terms }

// Plays a month with one plan, and a sampler on everyone in turn.
fn finished_game(seed: Seed, plan: Plan) -> Game {
  var played = seeded_game(seed)
  allowed = plan.controls()
  for machine, hood in allowed.hoods { played.play(:buy_hood(machine, hood)) }
  played.play(:set_fans(allowed.fans))
  played.play(:prop_doors(plan.propped))
  while played.today() is some(day) { played.play(:work_shift(day, [Worker.all[day % 8]])) }
  played
}

fn review_of(played: Game) -> Review { Review(played.reveal() else panic("the month is over")) }

test "the review agrees with itself, and with the lab" (seed: Seed, plan: Plan) {
  set_time_limit(120s)
  played = finished_game(seed, plan)
  review = review_of(played)
  expect review.workers.size == 8 and review.workers[0].worker == review.worst_worker
  expect review.workers[0].average_mg_m3 == review.worst_mg_m3
  expect (review.score >= 50) == (review.worst_mg_m3 <= 3)
  expect review.passed == (review.score >= 70 and review.over_limit_in_last_week.is_empty())
  for reviewed in review.workers {
    expect reviewed.average_mg_m3 <= review.worst_mg_m3
    expect reviewed.daily_mg_m3.sum(level => level).div(20, :down) == reviewed.average_mg_m3
    expect reviewed.sources.sum(source => source.mg_m3) == reviewed.average_mg_m3
    expect reviewed.sources.all(source => source.made_in == source.machine.room)
    expect reviewed.days_over_limit == reviewed.daily_mg_m3.count(level => level > 3)
    expect review.over_limit_in_last_week.has(reviewed.worker)
      == reviewed.daily_mg_m3.last_items(5).any(level => level > 3)

    samples = played.samples().filter(sample => sample.worker == reviewed.worker)
    expect reviewed.days_sampled == samples.size
    expect samples.all(sample => sample.level == reviewed.daily_mg_m3[sample.day - 1].units)
  }
}

test "doing nothing fails, and the review points to the dustiest machine" {
  review = review_of(finished_game(each(1..=5), Plan {}))
  expect not review.passed and review.worst_mg_m3 == review.worst_if_nothing_done_mg_m3

  dustiest = review.machines.max_by(it => it.percent_of_usual_dust)?.machine
  expect review.workers[0].sources[0].machine == dustiest
}

test "each source is credited with its own dust" {
  intakes: List<exposure.Intake> = [
    exposure.Intake { machine: :router, route: :close_up, level: 100 },
    exposure.Intake { machine: :chipper, route: :other_room, level: 300 },
  ]

  shifts = List.filled(20, Shift { sampled: [], exposures: [exposure.Exposure { intakes }; 8] })

  expect sources_of(:ada, shifts, 0.4) == [
    Source { machine: :chipper, made_in: :store, route: :other_room, mg_m3: 0.3 },
    Source { machine: :router, made_in: :mill, route: :close_up, mg_m3: 0.1 },
  ]
}

test "the review's figures, for a month that's made up by hand" {
  // Ada is at the limit every day. Ben has a single day just over it, and Hana breathes nothing.
  var shifts = List.filled(20, shift_of([3_000, 1_000, 2_000, 500, 400, 300, 200, 0]))
  shifts[4] = shift_of([3_000, 3_001, 2_000, 500, 400, 300, 200, 0])
  review = Review(Month { deal: Deal(7), terms: :score_alone, shifts })

  expect review.score == 50 and review.passed and review.worst_mg_m3 == 3
  expect review.factory_average_mg_m3 == 0.937  // 7.5 over eight workers, rounded down
  expect review.machines.map(it => (it.machine, it.percent_of_usual_dust)) == [
    (:chipper, 25),
    (:rip_saw, 400),
    (:router, 50),
    (:belt_sander, 100),
    (:hand_sander, 35),
    (:trimmer, 200),
  ]

  expect review.workers.map(it => {
    (it.worker, it.average_mg_m3, it.days_over_limit, it.percent_of_usual_closeness)
  })
    == [
      (:ada, 3, 0, 100),
      (:cleo, 2, 0, 80),
      (:ben, 1.1, 1, 100),
      (:dev, 0.5, 0, 110),
      (:eli, 0.4, 0, 90),
      (:fay, 0.3, 0, 190),
      (:gus, 0.2, 0, 70),
      (:hana, 0, 0, 130),
    ]

  expect review.workers[2].daily_mg_m3[4] == 3.001 and review.workers[7].sources.is_empty()
}

test "each pass mark is exact, and only the new terms count a bad last day" {
  // Ada's level is steady, and Ben breathes nothing until day 20.
  (terms, adas, bens, score, passed) = each(
    (Terms.score_and_last_week, 1_963, 3_000, 70, true),
    (Terms.score_and_last_week, 1_964, 0, 69, false),
    (Terms.score_and_last_week, 0, 3_001, 99, false),
    (Terms.score_alone, 3_000, 60_000, 50, true),
    (Terms.score_alone, 3_001, 0, 49, false),
  )

  var shifts = List.filled(20, shift_of([adas, 0, 0, 0, 0, 0, 0, 0]))
  shifts[19] = shift_of([adas, bens, 0, 0, 0, 0, 0, 0])
  review = Review(Month { deal: Deal(7), terms, shifts })
  expect review.score == score and review.passed == passed
}

test "whatever was done, the review compares it with the same month left alone" {
  seed = each(1, 7)
  (idle, fitted) =
    (review_of(finished_game(seed, Plan {})), review_of(finished_game(seed, plans.fitted())))
  expect fitted.worst_if_nothing_done_mg_m3 == idle.worst_mg_m3
  expect fitted.worst_mg_m3 < idle.worst_mg_m3
}

// Plays a month in which the doors change every day, and the swaps are made from day 3.
fn restless_month(wanted: List<Swap>) -> Review {
  var played = seeded_game(7)
  while played.today() is some(day) {
    played.play(:prop_doors(factory.Door.all.filter(door => (Int(door) + day) % 3 == 0)))
    if day == 3 { played.play(:set_swaps(wanted)) }
    if day == 9 { played.play(:buy_hood(:rip_saw, :booth)) }
    played.play(:work_shift(day, [:ada]))
  }

  review_of(played)
}

test "the figures without swaps are those of the same month, played without them" {
  // Ada and Gus are both on the saw in Monday's second hour, which still counts as swapped.
  swapped = restless_month([
    Swap { weekday: :monday, hours: [1, 2], worker: :ada, cover: :gus },
    Swap { weekday: :friday, hours: [1], worker: :ada, cover: :gus },
    Swap { weekday: :friday, hours: [3], worker: :ada, cover: :hana },
  ])

  plain = restless_month([])
  expect swapped.score_without_swaps == plain.score and plain.score_without_swaps == plain.score
  expect swapped.worst_if_nothing_done_mg_m3 == plain.worst_if_nothing_done_mg_m3
  for reviewed in swapped.workers {
    average = plain.workers.first_where(it => it.worker == reviewed.worker)?.average_mg_m3
    expect reviewed.average_without_swaps_mg_m3 == average
    expect (reviewed.average_mg_m3 == average) == (reviewed.hours_swapped == 0)
    expect reviewed.hours_swapped == match reviewed.worker {
      :ada => 14
      :gus => 10
      :hana => 4
      else => 0
    }
  }
}
