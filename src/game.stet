// One player's month at the factory. The deal and the exposures are private to this module, which
// gives out only what the player may know so far. This file has the state, and its parts the rest.
part game/moves, game/lab
part game/retry_proofs, game/secrecy_proofs, game/safety_proofs

import server/store
import ./conditions { Deal }
import ./controls { Controls, Fan, Hood }
import ./exposure { Exposures, breathed_by }
import ./factory { Day, Door, Machine, days_in_month }
import ./refusal { Refusal }
import ./rota { Hour, Task, Worker, hours_in_shift }
import ./swaps { Swap }
import ./terms { Terms }
import ./training { Course, Training }

pub const max_samplers = 3

// The exposures are saved, so that a later change to the model can't alter a day that was worked.
pub data Shift {
  sampled: List<Worker>,
  exposures: Exposures,
  swaps: List<Swap> = [],  // Just those that were made on this day.
  // What the handbook's rota would have given, or none if that's what was worked. It's saved
  // because the day's controls aren't.
  exposures_without_swaps: Exposures? = none,
}

// The same day, had it been worked on the handbook's rota.
pub fn Shift.without_swaps(self) -> Shift {
  Shift {
    sampled: @sampled,
    exposures: @exposures_without_swaps else @exposures,
    swaps: [],
    exposures_without_swaps: none,
  }
}

// Where a game's factory came from. A retry has the id of the earlier game, which may be gone.
pub type Origin = kept_secret | given_seed | retry(Text)

// Secret games used to have seeds, and saved games still have this case under its name from then.
pub Origin is store.Row { kept_secret as "secret_seed" }

pub type Game {
  deal: Deal,
  pub readonly controls: Controls,
  shifts: List<Shift>,
  terms: Terms = :score_alone,  // The default is for games that were saved before they had terms.
  pub readonly swaps: List<Swap> = [],
  pub readonly training: Training = Training(),
  // A game that was saved without this may have had a secret seed.
  pub readonly origin: Origin = :kept_secret,
}
  claim @shifts.size <= days_in_month
  claim every shift in @shifts { shift.sampled.size <= max_samplers }
  claim every method {
    @deal == old @deal and @terms == old @terms and @origin == old @origin
  }
  // A day that has been worked never changes.
  claim every method {
    @shifts.size >= (old @shifts).size and @shifts[..(old @shifts).size] == old @shifts
  }

  claim every method {
    if (old self).has_safe_swaps() { @has_safe_swaps() }
  }

// A game used to save just a seed, and its deal is still saved under that name, so that old games
// can be read.
pub Game is store.Row { deal as "seed" }
pub Game is Equal

pub fn Game.new(deal: Deal, origin: Origin) -> Game {
  claim result.deal == deal and result.shifts.is_empty() and result.controls == Controls()
  claim result.terms is :score_and_last_week and result.origin == origin
  claim result.swaps.is_empty() and result.training.courses.is_empty() and result.has_safe_swaps()

  Game { deal, controls: Controls(), shifts: [], terms: terms.for_new_games, origin }
}

// The day whose shift is next, or none once the month is over.
pub fn Game.today(self) -> Day? {
  claim if result is some(day) { day == @shifts.size + 1 } else { @shifts.size == 20 }

  Day.of(@shifts.size + 1)
}

pub fn Game.retry_of(self) -> Text? {
  claim if result is some(id) { @origin == :retry(id) } else { @origin is not :retry(_) }

  if @origin is :retry(id) { id } else { none }
}

pub data Month { deal: Deal, terms: Terms, shifts: List<Shift> }

// All that was hidden, or none while there are still shifts to work.
pub fn Game.reveal(self) -> Month? {
  claim (result is not none) == (@shifts.size == 20)
  claim if result is some(month) {
    month.deal == @deal and month.terms == @terms and month.shifts == @shifts
  }

  if @today() is none { Month { deal: @deal, terms: @terms, shifts: @shifts } } else { none }
}

pub spec fn Game.is_secret(self) -> Bool { @origin is :kept_secret and @shifts.size < 20 }

// The deal, or none while it's a secret. A retry's is no secret, since it came from this function.
pub fn Game.known_deal(self) -> Deal? {
  claim if @is_secret() { result is none } else { result == @deal }

  if @origin is :kept_secret and @today() is not none { none } else { @deal }
}

// Whether this has an earlier game's factory and today's terms, and nothing has been done in it.
pub spec fn Game.is_fresh_go_at(self, earlier: Game) -> Bool {
  @deal == earlier.deal
    and @terms is :score_and_last_week
    and identical(@controls, Controls())
    and @shifts.is_empty()
    and @swaps.is_empty()
    and @training.courses.is_empty()
}

// Whether this has an earlier game's factory, origin and terms, and every day that had been worked
// in it.
pub fn Game.goes_on_from(self, earlier: Game) -> Bool {
  worked = earlier.shifts.size
  @deal == earlier.deal
    and @origin == earlier.origin
    and @terms == earlier.terms
    and @shifts.size >= worked
    and @shifts[..worked] == earlier.shifts
}

// Whether the swaps fit the rota, and everyone in them is trained by today. It's not a claim on the
// type, since that would be tested as a game is read, and retuning the rota could then lose games.
spec fn Game.has_safe_swaps(self) -> Bool {
  swaps.fit(@swaps)
    and every swap in @swaps { @training.is_trained_for_swap_spec(swap, @shifts.size + 1) }
}
