// What it means for two games to look alike to their players, for the proofs in src/secrecy.stet.
// It's here because it reads a game's private fields.
part of game

// Whether two games have the same `retry_of`, controls, swaps and courses, and had the same swaps
// and samplers on each day.
pub spec fn Game.was_played_like(self, other: Game) -> Bool {
  @retry_of() == other.retry_of()
    and identical(@controls, other.controls)
    and @swaps == other.swaps
    and @training.courses == other.training.courses
    and @shifts.size == other.shifts.size
    and every at, shift in @shifts {
      shift.sampled == other.shifts[at].sampled and shift.swaps == other.shifts[at].swaps
    }
}

// Whether the samples that are back from the lab have the same results in another game. It says
// nothing of those still at the lab, of anyone who wore no sampler, or of where the dust came from.
pub spec fn Game.has_results_like(self, other: Game) -> Bool {
  @shifts.size == other.shifts.size and every at, shift in @shifts {
    every worker in shift.sampled {
      if are_results_back(@shifts, at + 1) {
        breathed_by(worker, shift.exposures) == breathed_by(worker, other.shifts[at].exposures)
      }
    }
  }
}

pub proof fn samples_are_alike(a: Game, b: Game) {
  require a.was_played_like(b) and a.has_results_like(b)

  claim if a.samples() returns first and b.samples() returns second { first == second }

  reports_are_alike(a, b, a.shifts.size)
}

proof fn reports_are_alike(a: Game, b: Game, days: Size) {
  require a.was_played_like(b) and a.has_results_like(b)

  claim reports(a.shifts, days) == reports(b.shifts, days)

  if days > 0 { reports_are_alike(a, b, days - 1) }
}
