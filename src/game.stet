// One player's month at the factory. The deal and the exposures are private to this module, which
// gives out only what the player may know so far. This file has the state, and its parts the rest.
part game/retry_proofs, game/secrecy_proofs, game/safety_proofs

import server/store
import ./conditions { Deal }
import ./controls { Controls, Fan, Hood }
import ./exposure { Exposures, breathed_by }
import ./factory { Day, Door, Machine, days_in_month }
import ./refusal { Refusal }
import ./rota { Hour, Task, Worker, hours_in_shift }
import ./swaps { Swap }
import ./terms { Terms }
import ./training { Course, Training }

pub const max_samplers = 3
pub const lab_days = 2

// In µg/m³. A worker can be relieved by a swap only once a result of theirs is over this.
pub const action_level = 1_500

// The exposures are saved, so that a later change to the model can't alter a day that was worked.
pub data Shift {
  sampled: List<Worker>,
  exposures: Exposures,
  swaps: List<Swap> = [],  // Just those that were made on this day.
  // What the handbook's rota would have given, or none if that's what was worked. It's saved
  // because the day's controls aren't.
  exposures_without_swaps: Exposures? = none,
}

// The same day, had it been worked on the handbook's rota.
pub fn Shift.without_swaps(self) -> Shift {
  Shift {
    sampled: @sampled,
    exposures: @exposures_without_swaps else @exposures,
    swaps: [],
    exposures_without_swaps: none,
  }
}

// Where a game's factory came from. A retry has the id of the earlier game, which may be gone.
pub type Origin = kept_secret | given_seed | retry(Text)
pub Origin is store.Row { kept_secret as "secret_seed" }

pub type Game {
  deal: Deal,
  pub readonly controls: Controls,
  shifts: List<Shift>,
  terms: Terms = :score_alone,  // The default is for games that were saved before they had terms.
  pub readonly swaps: List<Swap> = [],
  pub readonly training: Training = Training(),
  // A game that was saved without this may have had a secret seed.
  pub readonly origin: Origin = :kept_secret,
}
  claim @shifts.size <= days_in_month
  claim every shift in @shifts { shift.sampled.size <= max_samplers }
  claim every method {
    @deal == old @deal and @terms == old @terms and @origin == old @origin
  }
  // A day that has been worked never changes.
  claim every method {
    @shifts.size >= (old @shifts).size and @shifts[..(old @shifts).size] == old @shifts
  }

  claim every method {
    if (old self).has_safe_swaps() { @has_safe_swaps() }
  }

pub Game is store.Row { deal as "seed" }
pub Game is Equal

pub fn Game.new(deal: Deal, origin: Origin = :kept_secret) -> Game {
  claim result.deal == deal and result.shifts.is_empty() and result.controls == Controls()
  claim result.terms is :score_and_last_week and result.origin == origin
  claim result.swaps.is_empty() and result.training.courses.is_empty() and result.has_safe_swaps()

  Game { deal, controls: Controls(), shifts: [], terms: terms.for_new_games, origin }
}

pub fn Game.retry_of(self) -> Text? {
  claim if result is some(id) { @origin == :retry(id) } else { @origin is not :retry(_) }

  if @origin is :retry(id) { id } else { none }
}

pub spec fn Game.is_secret(self) -> Bool { @origin is :kept_secret and @shifts.size < 20 }

// The deal, or none while it's a secret. A retry's is no secret, since it came from this function.
pub fn Game.known_deal(self) -> Deal? {
  claim if @is_secret() { result is none } else { result == @deal }

  if @origin is :kept_secret and @today() is not none { none } else { @deal }
}

// Whether the swaps fit the rota, and everyone in them is trained by today. It's not a claim on the
// type, since that would be tested as a game is read, and retuning the rota could then lose games.
spec fn Game.has_safe_swaps(self) -> Bool {
  swaps.fit(@swaps) and every swap in @swaps { @training.allows(swap, @shifts.size + 1) }
}

// The day whose shift is next, or none once the month is over.
pub fn Game.today(self) -> Day? {
  claim if result is some(day) { day == @shifts.size + 1 } else { @shifts.size == 20 }

  Day.of(@shifts.size + 1)
}

// Whether this has an earlier game's factory and today's terms, and nothing has been done in it.
pub spec fn Game.is_fresh_go_at(self, earlier: Game) -> Bool {
  @deal == earlier.deal
    and @terms is :score_and_last_week
    and identical(@controls, Controls())
    and @shifts.is_empty()
    and @swaps.is_empty()
    and @training.courses.is_empty()
}

// Whether this has an earlier game's factory, origin and terms, and every day that had been worked
// in it.
pub fn Game.goes_on_from(self, earlier: Game) -> Bool {
  worked = earlier.shifts.size
  @deal == earlier.deal
    and @origin == earlier.origin
    and @terms == earlier.terms
    and @shifts.size >= worked
    and @shifts[..worked] == earlier.shifts
}

pub type Move =
  | buy_hood(Machine, Hood)
  | set_fans(List<Fan>)
  | prop_doors(List<Door>)
  | set_swaps(List<Swap>)
  | book_course(Worker, Machine)
  // It names its day, so that a request that's sent twice can't use up two.
  | work_shift(day: Int, sampled: List<Worker>)

spec fn Game.allows(self, move: Move) -> Bool {
  @shifts.size < 20 and match move {
    :buy_hood(machine, hood) => @controls.can_buy(machine, hood)
    :set_fans(fans) => controls.can_place(fans)
    :prop_doors(_) => true
    :set_swaps(wanted) => swaps.fit(wanted) and every swap in wanted {
      has_high_result(@shifts, swap.worker) and @training.allows(swap, @shifts.size + 1)
    }
    :book_course(worker, machine) => @training.can_book(worker, machine)
    :work_shift(day, sampled) => day == @shifts.size + 1
      and sampled.size <= 3
      and every i in 0..sampled.size {
        every j in 0..i { sampled[i] != sampled[j] }
      }
  }
}

// A day's results are back from the lab once the next day's shift is over too, or the month is.
spec fn are_results_back(shifts: [Shift], day: Int) -> Bool {
  shifts.size > day or shifts.size == 20
}

// Whether a worker wore a sampler on a shift when they breathed over 1.5 mg/m³, and that result is
// back.
spec fn has_high_result(shifts: [Shift], worker: Worker) -> Bool {
  any at, shift in shifts {
    are_results_back(shifts, at + 1)
      and shift.sampled.has(worker)
      and breathed_by(worker, shift.exposures) > 1_500
  }
}

pub fn Game.play(edit self, move: Move) {
  claim succeeds == (old self).allows(move)
  claim if fails { identical(self, old self) }

  // A move sets what it names, and leaves the rest as it was.
  spec before = old @controls
  claim if succeeds and move is :buy_hood(machine, hood) {
    every other: Machine {
      @controls.hoods.get(other) == if other == machine { hood } else { before.hoods.get(other) }
    }
  }

  claim if succeeds and move is :set_fans(fans) { @controls.fans == fans }
  claim if succeeds and move is :prop_doors(doors) {
    every door: Door { @controls.propped.has(door) == doors.has(door) }
  }

  claim if succeeds and move is :set_swaps(wanted) { @swaps == wanted }
  spec booked = old @training.courses
  claim if succeeds and move is :book_course(worker, machine) {
    if (old @training).needs_course(worker, machine) {
      @training.courses == booked + [Course { worker, machine, ready_on_day: @shifts.size + 4 }]
    } else {
      @training.courses == booked
    }
  }

  claim move is :buy_hood(_, _) or identical(@controls.hoods, before.hoods)
  claim move is :set_fans(_) or @controls.fans == before.fans
  claim move is :prop_doors(_) or identical(@controls.propped, before.propped)
  claim move is :set_swaps(_) or @swaps == old @swaps
  claim move is :book_course(_, _) or @training.courses == booked
  claim move is :work_shift(_, _) or @shifts == old @shifts

  // A shift is worked once, with that day's conditions, and the controls and swaps as they stand.
  claim if succeeds and move is :work_shift(day, sampled) {
    day == (old @shifts).size + 1
      and @shifts.size == day
      and @shifts[day - 1].sampled == sampled
      and @shifts[day - 1].swaps == @swaps.filter(swap => swap.weekday == rota.weekday_of(day))
      and @shifts[day - 1].without_swaps().exposures
        == exposure.simulate_shift((old @deal).conditions_on(day), before, day, [])
      and @shifts[day - 1].exposures == exposure.simulate_shift(
        (old @deal).conditions_on(day),
        before,
        day,
        @shifts[day - 1].swaps,
      )
  }

  today = @today() else fail Refusal.month_is_over
  match move {
    :buy_hood(machine, hood) => @controls.buy_hood(machine, hood)
    :set_fans(fans) => @controls.set_fans(fans)
    :prop_doors(doors) => @controls.prop_doors(doors)
    :set_swaps(wanted) => {
      swaps.check_fit(wanted)
      if not wanted.all(swap => @has_evidence_for(swap.worker)) { fail Refusal.no_evidence }
      if not wanted.all(swap => @training.covers_swap(swap, today)) { fail Refusal.not_trained }
      @swaps = wanted
    }
    :book_course(worker, machine) => @training.book(worker, machine, today)
    :work_shift(day, sampled) => {
      if day != today { fail Refusal.wrong_day }
      if sampled.size > max_samplers { fail Refusal.too_many_samplers }
      if Set.of(sampled).size < sampled.size { fail Refusal.sampled_twice }
      @shifts.push(@work(today, sampled))
    }
  }
}

fn Game.work(self, day: Day, sampled: List<Worker>) -> Shift {
  hidden = @deal.conditions_on(day)
  made = @swaps.filter(swap => swap.weekday == rota.weekday_of(day))
  planned = exposure.simulate_shift(hidden, @controls, day)
  if made.is_empty() { return Shift { sampled, exposures: planned } }
  exposures = exposure.simulate_shift(hidden, @controls, day, made)
  Shift { sampled, exposures, swaps: made, exposures_without_swaps: planned }
}

// It goes by the samples that the player is shown, so that a refusal can't tell them any more.
fn Game.has_evidence_for(self, worker: Worker) -> Bool {
  claim result == has_high_result(@shifts, worker)

  proof results_are_reported(@shifts, @shifts.size, worker)
  @samples()
    .any(sample => sample.worker == worker and sample.level is some(level) and level > action_level)
}

// No result that's back is left out of the reports.
proof fn results_are_reported(shifts: [Shift], days: Size, worker: Worker) {
  require days <= shifts.size <= 20

  claim every at in 0..days {
    spec level = breathed_by(worker, shifts[at].exposures)
    if shifts[at].sampled.has(worker) and are_results_back(shifts, at + 1) {
      any report in reports(shifts, days) { report.worker == worker and report.level == level }
    }
  }

  if days > 0 { results_are_reported(shifts, days - 1, worker) }
}

// `level` is the wearer's average µg/m³ for that shift. It's none while the sample is at the lab.
pub data Sample { day: Day, worker: Worker, tasks: [Task; hours_in_shift], level: Size? }

// Every sample that has been taken, oldest first.
pub fn Game.samples(self) -> List<Sample> {
  claim are_reported(result, reports(@shifts, @shifts.size))

  var taken = List<Sample>()
  for at, shift in @shifts {
    invariant are_reported(taken, reports(@shifts, at))

    day = at + 1
    is_back = if @today() is some(today) { day + lab_days <= today } else { true }
    taken += shift.sampled.map(worker => {
      Sample {
        day,
        worker,
        tasks: swaps.tasks_with(shift.swaps, worker, rota.weekday_of(day)),
        level: if is_back { shift.exposures[Int(worker)].level() } else { none },
      }
    })
  }

  taken
}

spec data Report { day: Int, worker: Worker, tasks: [Task; 8], level: Int? }

// What the lab says of the first days' samples. Each is listed once, in the order in which they
// were taken, and reports just what its wearer did and met on that shift.
spec fn reports(shifts: [Shift], days: Int) -> [Report] {
  if days <= 0 or days > shifts.size or days > 20 { return [] }
  shift = shifts[days - 1]
  is_back = are_results_back(shifts, days)
  reports(shifts, days - 1) + shift.sampled.map(worker => {
    level = breathed_by(worker, shift.exposures)
    tasks = swaps.tasks_with(shift.swaps, worker, rota.weekday_of(days))
    Report { day: days, worker, tasks, level: if is_back { some(level) } else { none } }
  })
}

spec fn are_reported(samples: [Sample], reported: [Report]) -> Bool {
  samples.size == reported.size and every at, sample in samples {
    sample.day == reported[at].day
      and sample.worker == reported[at].worker
      and sample.tasks == reported[at].tasks
      and sample.level == reported[at].level
  }
}

pub data Month { deal: Deal, terms: Terms, shifts: List<Shift> }

// All that was hidden, or none while there are still shifts to work.
pub fn Game.reveal(self) -> Month? {
  claim (result is not none) == (@shifts.size == 20)
  claim if result is some(month) {
    month.deal == @deal and month.terms == @terms and month.shifts == @shifts
  }

  if @today() is none { Month { deal: @deal, terms: @terms, shifts: @shifts } } else { none }
}
