// How a month is scored.
import ./exposure { breathed_by }
import ./factory { days_in_month }
import ./game { Shift }
import ./rota { Worker }

// In µg/m³.
pub const exposure_limit = 3_000

pub const last_week_from_day = 16

// It's 100 for clean air, 80 at half the limit, 50 at the limit and 20 at twice the limit.
fn points_for(level: Size) -> Int {
  claim 0 <= result <= 100
  claim (result >= 50) == (level <= exposure_limit)

  limit_squared = exposure_limit * exposure_limit
  100 * limit_squared / (limit_squared + level * level)
}

pub proof fn more_dust_never_scores_higher(less: Size, more: Size) {
  require less <= more

  claim points_for(more) <= points_for(less)
}

// `averages` has each worker's µg/m³ over the month, at their position.
pub data Score { averages: [Size; 8], worst: Worker, points: Int }

pub spec fn month_average(shifts: [Shift], worker: Worker) -> Int {
  shifts.sum(shift => breathed_by(worker, shift.exposures)) / 20
}

pub fn Score.new(shifts: [Shift]) -> Score {
  require shifts.size == days_in_month

  claim every worker: Worker {
    result.averages[Int(worker)] == month_average(shifts, worker)
  }

  // The points are those of the worst-exposed worker.
  claim every worker: Worker {
    result.averages[Int(worker)] <= result.averages[Int(result.worst)]
  }

  claim result.points == points_for(result.averages[Int(result.worst)])

  // However clean the others are, a month scores 50 only if nobody averaged more than 3 mg/m³.
  claim (result.points >= 50) == every worker: Worker { month_average(shifts, worker) <= 3_000 }

  var averages: [Size; 8] = [0; 8]
  for at, worker in Worker.all { averages[at] = average_of(shifts, worker) }
  worst = Worker.all.max_by(worker => averages[Int(worker)]) else panic("there are workers")
  Score { averages, worst, points: points_for(averages[Int(worst)]) }
}

fn average_of(shifts: [Shift], worker: Worker) -> Size {
  claim result == month_average(shifts, worker)

  shifts.sum(shift => shift.exposures[Int(worker)].level()) / days_in_month
}

// Whether a worker breathed more than 3 mg/m³ on any of days 16 to 20, with a sampler or without.
pub spec fn was_over_in_last_week(shifts: [Shift], worker: Worker) -> Bool {
  any at, shift in shifts {
    16 <= at + 1 <= 20 and breathed_by(worker, shift.exposures) > 3_000
  }
}

// In the handbook's order.
pub fn over_limit_in_last_week(shifts: [Shift]) -> List<Worker> {
  require shifts.size == days_in_month

  claim result == Worker.all.filter(worker => was_over_in_last_week(shifts, worker))

  Worker.all.filter(worker => has_bad_last_week(shifts, worker))
}

fn has_bad_last_week(shifts: [Shift], worker: Worker) -> Bool {
  require shifts.size == days_in_month

  claim result == was_over_in_last_week(shifts, worker)

  last_week = shifts[last_week_from_day - 1..]
  last_week.any(shift => shift.exposures[Int(worker)].level() > exposure_limit)
}
