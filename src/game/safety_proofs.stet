// Proves that no swap makes a shift unsafe.
part of game

// On a shift that's worked, nobody is at a machine untrained, and everyone has their usual break.
pub fn shift_is_safe(
  edit game: Game,
  day: Day,
  sampled: List<Worker>,
  worker: Worker,
  hour: Hour,
) -> ProofOnly<Bool> {
  proved require game.has_safe_swaps()

  claim if succeeds { result }

  weekday = rota.weekday_of(day)
  proof swaps.only_the_weekday_counts(game.swaps, worker, weekday)
  proof swaps.breaks_stay(game.swaps, worker, weekday, hour)
  proof training.nobody_is_untrained(
    game.training,
    game.swaps,
    game.shifts.size + 1,
    worker,
    weekday,
    hour,
  )
  game.play(:work_shift(day, sampled))
  done = swaps.tasks_with(game.shifts[day - 1].swaps, worker, weekday)[hour]
  proof_only(
    (done is :rest) == (rota.tasks_of(worker, weekday)[hour] is :rest)
      and if done.machine is some(machine) {
        game.training.is_trained_on_spec(worker, machine, day)
      }
  )
}
