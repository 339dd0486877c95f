// The final review: every worker's exposure, and where it came from.
import json { Json }
import ./conditions { Conditions }
import ./controls { Controls }
import ./exposure { Milligrams, Route, breathed_by }
import ./factory { Machine, Space }
import ./game { Month, Shift }
import ./rota { Worker }
import ./score { Score, month_average, was_over_in_last_week }
import ./swaps

pub data Review {
  score: Int,
  score_without_swaps: Int,
  passed: Bool,
  pass_mark: Int,
  over_limit_in_last_week: List<Worker>,
  worst_worker: Worker,
  worst_mg_m3: Milligrams,
  worst_if_nothing_done_mg_m3: Milligrams,
  factory_average_mg_m3: Milligrams,
  seed: Int?,
  machines: List<MachineReview>,
  workers: List<WorkerReview>,  // The most exposed comes first.
}

pub Review is Json { writes_null = true }

pub data MachineReview { machine: Machine, percent_of_usual_dust: Int }

pub data WorkerReview {
  worker: Worker,
  average_mg_m3: Milligrams,
  average_without_swaps_mg_m3: Milligrams,
  hours_swapped: Int,
  days_over_limit: Int,
  days_sampled: Int,
  percent_of_usual_closeness: Int,
  daily_mg_m3: List<Milligrams>,
  sources: List<Source>,  // The largest comes first, and they add up to the average.
}

pub data Source { machine: Machine, made_in: Space, route: Route, mg_m3: Milligrams }

pub fn Review.new(month: Month) -> Review {
  claim result.seed == month.deal.seed()
  claim result.score == Score(month.shifts).points
  claim result.score_without_swaps == Score(without_swaps(month.shifts)).points
  claim match month.terms {
    :score_alone => result.pass_mark == 50
      and result.passed == (result.score >= 50)
      and result.passed == every worker: Worker { month_average(month.shifts, worker) <= 3_000 }
    :score_and_last_week => result.pass_mark == 70
      and result.passed
        == (result.score >= 70
          and every worker: Worker { not was_over_in_last_week(month.shifts, worker) })
  }

  // On any terms, nobody passes who left a worker over the limit for the month as a whole.
  claim if result.passed {
    every worker: Worker { month_average(month.shifts, worker) <= 3_000 }
  }

  claim result.over_limit_in_last_week
    == Worker.all.filter(worker => was_over_in_last_week(month.shifts, worker))
  claim result.worst_mg_m3.units == month_average(month.shifts, result.worst_worker)
  claim every worker: Worker {
    month_average(month.shifts, worker) <= result.worst_mg_m3.units
  }

  // Nobody is left out.
  claim result.workers.size == 8 and every worker: Worker {
    any reviewed in result.workers {
      reviewed.worker == worker and is_true_review(reviewed, month.shifts)
    }
  }

  claim every reviewed in result.workers {
    reviewed.average_without_swaps_mg_m3.units
      == average_without_swaps(month.shifts, reviewed.worker)
  }

  scored = Score(month.shifts)
  unswapped = Score(without_swaps(month.shifts))
  over_limit_in_last_week = score.over_limit_in_last_week(month.shifts)
  hidden = month.deal.conditions()
  Review {
    score: scored.points,
    score_without_swaps: unswapped.points,
    passed: month.terms.are_met(scored.points, over_limit_in_last_week),
    pass_mark: month.terms.pass_mark,
    over_limit_in_last_week,
    worst_worker: scored.worst,
    worst_mg_m3: highest_average(scored),
    worst_if_nothing_done_mg_m3: highest_average(Score(untouched_month(hidden))),
    factory_average_mg_m3: Milligrams.units(scored.averages.sum() / scored.averages.size),
    seed: month.deal.seed(),
    machines: Machine.all.map(machine => {
      MachineReview { machine, percent_of_usual_dust: hidden.dustiness_of(machine) }
    }),
    workers: review_workers(month.shifts, scored, unswapped, hidden),
  }
}

// A worker's review has their exposure on each day, their average, and sources that add up to it.
spec fn is_true_review(reviewed: WorkerReview, shifts: [Shift]) -> Bool {
  reviewed.average_mg_m3.units == month_average(shifts, reviewed.worker)
    and reviewed.sources.sum(source => source.mg_m3.units) == reviewed.average_mg_m3.units
    and reviewed.daily_mg_m3.size == shifts.size
    and every at, shift in shifts {
      reviewed.daily_mg_m3[at].units == breathed_by(reviewed.worker, shift.exposures)
    }
}

spec fn average_without_swaps(shifts: [Shift], worker: Worker) -> Int {
  shifts.sum(shift => breathed_by(worker, shift.exposures_without_swaps else shift.exposures)) / 20
}

fn without_swaps(shifts: [Shift]) -> List<Shift> {
  claim result.size == shifts.size
  claim every worker: Worker {
    month_average(result, worker) == average_without_swaps(shifts, worker)
  }

  shifts.map(shift => shift.without_swaps())
}

fn highest_average(scored: Score) -> Milligrams {
  Milligrams.units(scored.averages[Int(scored.worst)])
}

// The same month, with no hoods, no fans, no swaps and every door shut.
fn untouched_month(hidden: Conditions) -> List<Shift> {
  List.filled_by(factory.days_in_month, at => {
    day = at + 1
    Shift { sampled: [], exposures: exposure.simulate_shift(hidden, Controls(), day) }
  })
}

fn review_workers(
  shifts: [Shift],
  scored: Score,
  unswapped: Score,
  hidden: Conditions,
) -> List<WorkerReview> {
  proved require every worker: Worker {
    scored.averages[Int(worker)] == month_average(shifts, worker)
  }

  claim result.size == 8 and every worker: Worker {
    any reviewed in result {
      reviewed.worker == worker and is_true_review(reviewed, shifts)
    }
  }

  claim every reviewed in result {
    reviewed.average_without_swaps_mg_m3.units == unswapped.averages[Int(reviewed.worker)]
  }

  workers = Worker.all.map(worker => review_worker(worker, shifts, scored, unswapped, hidden))
  workers.sorted_by(reviewed => -reviewed.average_mg_m3.units)
}

fn review_worker(
  worker: Worker,
  shifts: [Shift],
  scored: Score,
  unswapped: Score,
  hidden: Conditions,
) -> WorkerReview {
  proved require scored.averages[Int(worker)] == month_average(shifts, worker)

  claim result.worker == worker and is_true_review(result, shifts)
  claim result.average_without_swaps_mg_m3.units == unswapped.averages[Int(worker)]

  daily = shifts.map(shift => shift.exposures[Int(worker)].level())
  average = Milligrams.units(scored.averages[Int(worker)])
  WorkerReview {
    worker,
    average_mg_m3: average,
    average_without_swaps_mg_m3: Milligrams.units(unswapped.averages[Int(worker)]),
    hours_swapped: shifts.sum(shift => swaps.hours_for(shift.swaps, worker)),
    days_over_limit: daily.count(level => level > score.exposure_limit),
    days_sampled: shifts.count(shift => shift.sampled.has(worker)),
    percent_of_usual_closeness: hidden.closeness_of(worker),
    daily_mg_m3: daily.map(level => Milligrams.units(level)),
    sources: sources_of(worker, shifts, average),
  }
}

// Shares a worker's average out among all that they took in, so that rounding loses none of it.
fn sources_of(worker: Worker, shifts: [Shift], average: Milligrams) -> List<Source> {
  proved require average.units == month_average(shifts, worker)

  claim result.sum(source => source.mg_m3.units) == average.units

  var totals = Map<(Machine, Route), Int>()
  for done, shift in shifts {
    invariant if totals.is_empty() {
      every it in shifts[..done] { it.exposures[Int(worker)].intakes.is_empty() }
    }

    for intake in shift.exposures[Int(worker)].intakes {
      totals.get_or_insert((intake.machine, intake.route), 0) += intake.level
    }
  }

  prove if totals.is_empty() {
    every shift in shifts { breathed_by(worker, shift.exposures) == 0 }
  }

  if totals.is_empty() { return [] }
  shares = average.split_by_weights(totals.values()) else panic("each saved intake is above 0")

  prove every share in shares { share.units >= 0 }
  var sources = List<Source>()
  for at, (machine, route) in totals.keys() {
    invariant sources.sum(source => source.mg_m3.units) == shares[..at].sum(share => share.units)

    if shares[at] > 0 {
      sources.push(Source { machine, made_in: machine.room, route, mg_m3: shares[at] })
    }
  }

  sources.sorted_by(source => -source.mg_m3.units)
}
