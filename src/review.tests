import ./game { Game }
import ./plans { Plan }

// Plays a month with one plan, and a sampler on everyone in turn.
fn finished_game(seed: Seed, plan: Plan) -> Game {
  var played = Game(seed)
  allowed = plan.controls()
  for machine, hood in allowed.hoods { played.play(:buy_hood(machine, hood)) }
  played.play(:set_fans(allowed.fans))
  played.play(:prop_doors(plan.propped))
  while played.today() is some(day) { played.play(:work_shift(day, [Worker.all[day % 8]])) }
  played
}

fn review_of(played: Game) -> Review { Review(played.reveal() else panic("the month is over")) }

test "the review agrees with itself, and with the lab" (seed: Seed, plan: Plan) {
  set_time_limit(120s)
  played = finished_game(seed, plan)
  review = review_of(played)
  expect review.workers.size == 8 and review.workers[0].worker == review.worst_worker
  expect review.workers[0].average_mg_m3 == review.worst_mg_m3
  expect review.passed == (review.worst_mg_m3 <= 3)
  for reviewed in review.workers {
    expect reviewed.average_mg_m3 <= review.worst_mg_m3
    expect reviewed.daily_mg_m3.sum(level => level).div(20, :down) == reviewed.average_mg_m3
    expect reviewed.sources.sum(source => source.mg_m3) == reviewed.average_mg_m3
    expect reviewed.days_over_limit == reviewed.daily_mg_m3.count(level => level > 3)

    samples = played.samples().filter(sample => sample.worker == reviewed.worker)
    expect reviewed.days_sampled == samples.size
    expect samples.all(sample => sample.level == reviewed.daily_mg_m3[sample.day - 1].units)
  }
}

test "doing nothing fails, and the review points to the dustiest machine" {
  review = review_of(finished_game(each(1..=5), Plan {}))
  expect not review.passed and review.worst_mg_m3 == review.worst_if_nothing_done_mg_m3

  dustiest = review.machines.max_by(it => it.percent_of_usual_dust)?.machine
  expect review.workers[0].sources[0].machine == dustiest
}

test "each source is credited with its own dust" {
  intakes: List<exposure.Intake> = [
    exposure.Intake { machine: :router, route: :close_up, level: 100 },
    exposure.Intake { machine: :chipper, route: :other_room, level: 300 },
  ]

  shifts = List.filled(20, Shift { sampled: [], exposures: [exposure.Exposure { intakes }; 8] })

  expect sources_of(:ada, shifts, 0.4) == [
    Source { machine: :chipper, made_in: :store, route: :other_room, mg_m3: 0.3 },
    Source { machine: :router, made_in: :mill, route: :close_up, mg_m3: 0.1 },
  ]
}
