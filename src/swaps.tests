import ./plans { Roster }

fn on_friday(hours: List<Int>, worker: Worker = :dev, cover: Worker = :hana) -> Swap {
  Swap { weekday: :friday, hours, worker, cover }
}

test "in a swap's hours on its weekday, each of the two does the other's task" {
  swaps = [on_friday([8, 1]), on_friday([2], cover: :gus)]
  expect tasks_with(swaps, :dev, :friday)
    == [:desk, :glue, :finish, :rest, :finish, :finish, :inspect, :desk]
  expect tasks_with(swaps, :hana, :friday)
    == [:finish, :desk, :stock, :desk, :desk, :rest, :inspect, :finish]
  expect tasks_with(swaps, :gus, :friday)
    == [:glue, :finish, :stock, :chip, :rest, :chip, :chip, :stock]
  expect tasks_with(swaps, :ada, :friday) == rota.tasks_of(:ada, :friday)
  expect tasks_with(swaps, :dev, :thursday) == rota.tasks_of(:dev, :thursday)
}

test "a swap needs two people, and hours of the shift in which neither has a break" {
  for hours in [List<Int>(), [0], [9], [2, 2], [1, Int.min_value()], [Int.max_value()]] {
    expect check_fit([on_friday(hours)]) fails :bad_hours
  }

  expect check_fit([on_friday([1, each(4, 6)])]) fails :on_break
  expect check_fit([on_friday([1], cover: :dev)]) fails :own_cover
}

test "nobody can be in two swaps at once, on either side of them" {
  (worker, cover) = each(
    (Worker.dev, Worker.hana),
    (Worker.dev, Worker.gus),
    (Worker.gus, Worker.dev),
    (Worker.hana, Worker.gus),
    (Worker.gus, Worker.hana),
  )

  first = on_friday([1, 2])
  expect check_fit([first, on_friday([2], worker, cover)]) fails :swapped_twice
  check_fit([first, on_friday([3], worker, cover)])
  check_fit([first, Swap { ..on_friday([2], worker, cover), weekday: :monday }])
  check_fit([first, on_friday([2], :ada, :ben)])
}

test "each weekday has four hours of swaps, however many people share them" {
  full = Weekday.all.map(weekday => Swap { ..on_friday([1, 2, 3, 5]), weekday })
  check_fit(full)
  expect check_fit(full + [on_friday([3], :fay, :ada)]) fails :too_many_hours
  expect check_fit([on_friday([1, 2, 3, 5, 7])]) fails :too_many_hours
}

test "swaps that fit leave every hour its tasks, and everyone their break" (roster: Roster) {
  swaps = roster.swaps()
  for weekday in Weekday.all {
    for hour in rota.hours {
      planned = Worker.all.map(worker => rota.tasks_of(worker, weekday)[hour])
      done = Worker.all.map(worker => tasks_with(swaps, worker, weekday)[hour])
      expect done.sorted_by(task => Int(task)) == planned.sorted_by(task => Int(task))
      expect done.map(task => task == :rest) == planned.map(task => task == :rest)
    }
  }
}
