test "a task at a machine is done in that machine's room" {
  task = each(Task.all)
  if task.machine is some(machine) { expect task.room == machine.room }
}

test "everyone has one break a day" {
  expect tasks_of(each(Worker.all), each(Weekday.all)).count(task => task == :rest) == 1
}

test "every machine runs for part of every day" {
  (machine, weekday) = (each(Machine.all), each(Weekday.all))
  expect 0 < hours.count(hour => is_running(machine, weekday, hour)) < hours_in_shift
}

expect weekday_of(1) == :monday and weekday_of(6) == :monday and weekday_of(20) == :friday
