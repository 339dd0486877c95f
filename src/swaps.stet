// Job swaps: the hours in which two workers do each other's tasks.
import json { Json }
import ./refusal { Refusal }
import ./rota { Hour, Task, Weekday, Worker, hours_in_shift }

// For all of one weekday's swaps together.
pub const max_swap_hours = 4

// `hours` is as the player sent it, so it counts from 1, where an Hour counts from 0.
pub data Swap is Json { weekday: Weekday, hours: List<Int>, worker: Worker, cover: Worker }

pub fn Swap.involves(self, person: Worker) -> Bool { person == @worker or person == @cover }

fn Swap.moves(self, person: Worker, weekday: Weekday, hour: Hour) -> Bool {
  @weekday == weekday and @involves(person) and @hours.has(hour + 1)
}

// Whose task in the handbook someone does in an hour.
fn place_of(swaps: [Swap], person: Worker, weekday: Weekday, hour: Hour) -> Worker {
  swap = swaps.first_where(swap => swap.moves(person, weekday, hour)) else return person
  if person == swap.worker { swap.cover } else { swap.worker }
}

// What someone really does on a weekday.
pub fn tasks_with(swaps: [Swap], person: Worker, weekday: Weekday) -> [Task; hours_in_shift] {
  claim every hour in 0..8 {
    result[hour] == rota.tasks_of(place_of(swaps, person, weekday, hour), weekday)[hour]
  }

  var tasks = rota.tasks_of(person, weekday)
  for hour in 0..hours_in_shift {
    tasks[hour] = rota.tasks_of(place_of(swaps, person, weekday, hour), weekday)[hour]
  }

  tasks
}

pub fn hours_for(swaps: [Swap], person: Worker) -> Int {
  swaps.sum(swap => if swap.involves(person) { swap.hours.size } else { 0 })
}

// Whether each swap has two people, and hours of the shift in which neither has a break or another
// swap, and no weekday has more than four hours of them.
pub spec fn fit(swaps: [Swap]) -> Bool {
  (every weekday: Weekday { hours_on(swaps, weekday) <= 4 }) and every swap in swaps {
    swap.worker != swap.cover
      and swap.hours.size > 0
      and every number in swap.hours { hour_fits(swaps, swap, number) }
  }
}

spec fn hour_fits(swaps: [Swap], swap: Swap, number: Int) -> Bool {
  1 <= number <= 8
    and swap.hours.count(other => other == number) == 1
    and is_free(swaps, swap.worker, swap.weekday, number - 1)
    and is_free(swaps, swap.cover, swap.weekday, number - 1)
}

spec fn hours_on(swaps: [Swap], weekday: Weekday) -> Int {
  swaps.sum(swap => if swap.weekday == weekday { swap.hours.size } else { 0 })
}

spec fn is_free(swaps: [Swap], person: Worker, weekday: Weekday, hour: Hour) -> Bool {
  rota.tasks_of(person, weekday)[hour] is not :rest
    and swaps.count(swap => swap.moves(person, weekday, hour)) <= 1
}

// Fails unless the swaps fit the rota and each other. Whether they're called for, and whether
// people are trained for them, depends on the game.
pub fn check_fit(swaps: [Swap]) {
  claim succeeds == fit(swaps)

  // These two come first, so that the lists are short by the time that their items are compared.
  if swaps.any(swap => swap.hours.is_empty()) { fail Refusal.bad_hours }
  for at, weekday in Weekday.all {
    invariant every done: Weekday {
      if Int(done) < at { hours_on(swaps, done) <= 4 }
    }

    total = swaps.sum(swap => if swap.weekday == weekday { swap.hours.size } else { 0 })
    if total > max_swap_hours { fail Refusal.too_many_hours }
  }

  for swap in swaps {
    if swap.worker == swap.cover { fail Refusal.own_cover }
    for number in swap.hours { check_hour(swaps, swap, number) }
  }
}

fn check_hour(swaps: [Swap], swap: Swap, number: Int) {
  claim succeeds == hour_fits(swaps, swap, number)

  if not 1 <= number <= hours_in_shift { fail Refusal.bad_hours }
  if swap.hours.count(other => other == number) != 1 { fail Refusal.bad_hours }
  hour = number - 1
  for person in [swap.worker, swap.cover] {
    if rota.tasks_of(person, swap.weekday)[hour] is :rest { fail Refusal.on_break }
    if swaps.count(other => other.moves(person, swap.weekday, hour)) > 1 {
      fail Refusal.swapped_twice
    }
  }
}

// In a swap's hours, each of the two does the task that the handbook gives the other.
pub proof fn tasks_are_traded(swaps: [Swap], swap: Swap, hour: Hour) {
  require fit(swaps) and swaps.has(swap) and swap.hours.has(hour + 1)

  spec weekday = swap.weekday
  claim tasks_with(swaps, swap.worker, weekday)[hour] == rota.tasks_of(swap.cover, weekday)[hour]
  claim tasks_with(swaps, swap.cover, weekday)[hour] == rota.tasks_of(swap.worker, weekday)[hour]

  places_are_traded(swaps, swap, hour)
}

proof fn places_are_traded(swaps: [Swap], swap: Swap, hour: Hour) {
  require fit(swaps) and swaps.has(swap) and swap.hours.has(hour + 1)

  claim place_of(swaps, swap.worker, swap.weekday, hour) == swap.cover
  claim place_of(swaps, swap.cover, swap.weekday, hour) == swap.worker

  prove hour_fits(swaps, swap, hour + 1)
}

// At any other time, everyone does their own.
pub proof fn other_tasks_stay(swaps: [Swap], person: Worker, weekday: Weekday, hour: Hour) {
  require every swap in swaps {
    swap.weekday != weekday
      or not swap.hours.has(hour + 1)
      or person != swap.worker and person != swap.cover
  }

  claim tasks_with(swaps, person, weekday)[hour] == rota.tasks_of(person, weekday)[hour]
}

proof fn places_go_in_pairs(swaps: [Swap], person: Worker, weekday: Weekday, hour: Hour) {
  require fit(swaps)

  claim place_of(swaps, place_of(swaps, person, weekday, hour), weekday, hour) == person

  if swaps.first_where(swap => swap.moves(person, weekday, hour)) is some(swap) {
    places_are_traded(swaps, swap, hour)
  }
}

// Swaps move people, never work: in every hour, each task is done by as many people as before.
pub proof fn work_stays(swaps: [Swap], weekday: Weekday, hour: Hour, task: Task) {
  require fit(swaps)

  spec planned = Worker.all.map(person => rota.tasks_of(person, weekday)[hour])
  spec done = Worker.all.map(person => tasks_with(swaps, person, weekday)[hour])
  claim done.count(it => it == task) == planned.count(it => it == task)

  places = Worker.all.map(person => Int(place_of(swaps, person, weekday, hour)))
  prove every at in 0..8 { places[places[at]] == at } by {
    places_go_in_pairs(swaps, Worker.all[at], weekday, hour)
  }

  pairs_keep_the_count(planned, done, places, task, 8)
}

// Undoes the pairs one at a time. Those from `end` on have been undone already.
proof fn pairs_keep_the_count(planned: [Task], done: [Task], places: [Int], task: Task, end: Size) {
  require end <= 8 and planned.size == 8 and done.size == 8 and places.size == 8
  require every at in 0..8 { 0 <= places[at] < 8 and places[places[at]] == at }
  require every at in 0..8 {
    done[at] == planned[if at < end and places[at] < end { places[at] } else { at }]
  }

  claim done.count(it => it == task) == planned.count(it => it == task)

  if end == 0 { return }

  (last, other) = (end - 1, min(places[end - 1], end - 1))
  undone = done.with_item_at(last, done[other]).with_item_at(other, done[last])
  pairs_keep_the_count(planned, undone, places, task, last)
}

// Everyone rests in just the hour that the handbook gives them.
pub proof fn breaks_stay(swaps: [Swap], person: Worker, weekday: Weekday, hour: Hour) {
  require fit(swaps)

  claim (tasks_with(swaps, person, weekday)[hour] is :rest)
    == (rota.tasks_of(person, weekday)[hour] is :rest)

  if swaps.first_where(swap => swap.moves(person, weekday, hour)) is some(swap) {
    prove hour_fits(swaps, swap, hour + 1)
  }
}

// So a shift need only keep its own weekday's swaps.
pub proof fn only_the_weekday_counts(swaps: [Swap], person: Worker, weekday: Weekday) {
  claim tasks_with(swaps.filter(swap => swap.weekday == weekday), person, weekday)
    == tasks_with(swaps, person, weekday)
}
