// The samples that a player has taken, and which of their results are back.
part of game

pub const lab_days = 2

// In µg/m³. A worker can be relieved by a swap only once a result of theirs is over this.
pub const action_level = 1_500

// `level` is the wearer's average µg/m³ for that shift. It's none while the sample is at the lab.
pub data Sample { day: Day, worker: Worker, tasks: [Task; hours_in_shift], level: Size? }

// Every sample that has been taken, oldest first.
pub fn Game.samples(self) -> List<Sample> {
  claim are_reported(result, reports(@shifts, @shifts.size))

  var taken = List<Sample>()
  for at, shift in @shifts {
    day = at + 1
    is_back = if @today() is some(today) { day + lab_days <= today } else { true }
    taken += shift.sampled.map(worker => {
      Sample {
        day,
        worker,
        tasks: swaps.tasks_with(shift.swaps, worker, rota.weekday_of(day)),
        level: if is_back { shift.exposures[Int(worker)].level() } else { none },
      }
    })
  }

  taken
}

// A day's results are back from the lab once the next day's shift is over too, or the month is.
spec fn are_results_back(shifts: [Shift], day: Int) -> Bool {
  shifts.size > day or shifts.size == 20
}

spec data Report { day: Int, worker: Worker, tasks: [Task; 8], level: Int? }

// What the lab says of the first days' samples. Each is listed once, in the order in which they
// were taken, and reports just what its wearer did and met on that shift.
spec fn reports(shifts: [Shift], days: Int) -> [Report] {
  if days <= 0 or days > shifts.size or days > 20 { return [] }
  shift = shifts[days - 1]
  is_back = are_results_back(shifts, days)
  reports(shifts, days - 1) + shift.sampled.map(worker => {
    level = breathed_by(worker, shift.exposures)
    tasks = swaps.tasks_with(shift.swaps, worker, rota.weekday_of(days))
    Report { day: days, worker, tasks, level: if is_back { some(level) } else { none } }
  })
}

spec fn are_reported(samples: [Sample], reported: [Report]) -> Bool {
  samples.size == reported.size and every at, sample in samples {
    sample.day == reported[at].day
      and sample.worker == reported[at].worker
      and sample.tasks == reported[at].tasks
      and sample.level == reported[at].level
  }
}

// It goes by the samples that the player is shown, so that a refusal can't tell them any more.
fn Game.has_evidence_for(self, worker: Worker) -> Bool {
  claim result == has_high_result(@shifts, worker)

  proof results_are_reported(@shifts, @shifts.size, worker)
  @samples()
    .any(sample => sample.worker == worker and sample.level is some(level) and level > action_level)
}

// Whether a worker wore a sampler on a shift when they breathed over 1.5 mg/m³, and that result is
// back.
spec fn has_high_result(shifts: [Shift], worker: Worker) -> Bool {
  any at, shift in shifts {
    are_results_back(shifts, at + 1)
      and shift.sampled.has(worker)
      and breathed_by(worker, shift.exposures) > 1_500
  }
}

// No result that's back is left out of the reports.
proof fn results_are_reported(shifts: [Shift], days: Size, worker: Worker) {
  require days <= shifts.size <= 20

  claim every at in 0..days {
    spec level = breathed_by(worker, shifts[at].exposures)
    if shifts[at].sampled.has(worker) and are_results_back(shifts, at + 1) {
      any report in reports(shifts, days) { report.worker == worker and report.level == level }
    }
  }

  if days > 0 { results_are_reported(shifts, days - 1, worker) }
}
