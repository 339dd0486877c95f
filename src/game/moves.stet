// The moves that a player can make: when each is allowed, and what it changes.
part of game

pub type Move =
  | buy_hood(Machine, Hood)
  | set_fans(List<Fan>)
  | prop_doors(List<Door>)
  | set_swaps(List<Swap>)
  | book_course(Worker, Machine)
  // It names its day, so that a request that's sent twice can't use up two.
  | work_shift(day: Int, sampled: List<Worker>)

spec fn Game.allows(self, move: Move) -> Bool {
  @shifts.size < 20 and match move {
    :buy_hood(machine, hood) => @controls.can_buy(machine, hood)
    :set_fans(fans) => controls.can_place(fans)
    :prop_doors(_) => true
    :set_swaps(wanted) => swaps.fit(wanted) and every swap in wanted {
      has_high_result(@shifts, swap.worker)
        and @training.is_trained_for_swap_spec(swap, @shifts.size + 1)
    }
    :book_course(worker, machine) => @training.can_book(worker, machine)
    :work_shift(day, sampled) => day == @shifts.size + 1
      and sampled.size <= 3
      and every i in 0..sampled.size {
        every j in 0..i { sampled[i] != sampled[j] }
      }
  }
}

pub fn Game.play(edit self, move: Move) {
  claim succeeds == (old self).allows(move)
  claim if fails { identical(self, old self) }

  // A move sets what it names, and leaves the rest as it was.
  spec before = old @controls
  claim if succeeds and move is :buy_hood(machine, hood) {
    every other: Machine {
      @controls.hoods.get(other) == if other == machine { hood } else { before.hoods.get(other) }
    }
  }

  claim if succeeds and move is :set_fans(fans) { @controls.fans == fans }
  claim if succeeds and move is :prop_doors(doors) {
    every door: Door { @controls.propped.has(door) == doors.has(door) }
  }

  claim if succeeds and move is :set_swaps(wanted) { @swaps == wanted }
  spec booked = old @training.courses
  claim if succeeds and move is :book_course(worker, machine) {
    if (old @training).needs_course(worker, machine) {
      @training.courses == booked + [Course { worker, machine, ready_on_day: @shifts.size + 4 }]
    } else {
      @training.courses == booked
    }
  }

  claim move is :buy_hood(_, _) or identical(@controls.hoods, before.hoods)
  claim move is :set_fans(_) or @controls.fans == before.fans
  claim move is :prop_doors(_) or identical(@controls.propped, before.propped)
  claim move is :set_swaps(_) or @swaps == old @swaps
  claim move is :book_course(_, _) or @training.courses == booked
  claim move is :work_shift(_, _) or @shifts == old @shifts

  // A shift is worked once, with that day's conditions, and the controls and swaps as they stand.
  claim if succeeds and move is :work_shift(day, sampled) {
    day == (old @shifts).size + 1
      and @shifts.size == day
      and @shifts[day - 1].sampled == sampled
      and @shifts[day - 1].swaps == @swaps.filter(swap => swap.weekday == rota.weekday_of(day))
      and @shifts[day - 1].without_swaps().exposures
        == exposure.simulate_shift((old @deal).conditions(), before, day, [])
      and @shifts[day - 1].exposures
        == exposure.simulate_shift((old @deal).conditions(), before, day, @shifts[day - 1].swaps)
  }

  today = @today() else fail Refusal.month_is_over
  match move {
    :buy_hood(machine, hood) => @controls.buy_hood(machine, hood)
    :set_fans(fans) => @controls.set_fans(fans)
    :prop_doors(doors) => @controls.prop_doors(doors)
    :set_swaps(wanted) => {
      swaps.check_fit(wanted)
      if not wanted.all(swap => @has_evidence_for(swap.worker)) { fail Refusal.no_evidence }
      if not wanted.all(swap => @training.is_trained_for_swap(swap, today)) {
        fail Refusal.not_trained
      }

      @swaps = wanted
    }
    :book_course(worker, machine) => @training.book(worker, machine, today)
    :work_shift(day, sampled) => {
      if day != today { fail Refusal.wrong_day }
      if sampled.size > max_samplers { fail Refusal.too_many_samplers }
      if Set.of(sampled).size < sampled.size { fail Refusal.sampled_twice }
      @shifts.push(@work(today, sampled))
    }
  }
}

fn Game.work(self, day: Day, sampled: List<Worker>) -> Shift {
  hidden = @deal.conditions()
  made = @swaps.filter(swap => swap.weekday == rota.weekday_of(day))
  planned = exposure.simulate_shift(hidden, @controls, day)
  if made.is_empty() { return Shift { sampled, exposures: planned } }
  exposures = exposure.simulate_shift(hidden, @controls, day, made)
  Shift { sampled, exposures, swaps: made, exposures_without_swaps: planned }
}
