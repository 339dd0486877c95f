test "everyone starts out trained on just the machines in their own week" {
  trained = Worker.all.map(
    worker => Machine.all.filter(machine => Training().is_trained_on(worker, machine, 1))
  )
  expect trained == [
    [:chipper, :rip_saw],
    [:router],
    [:belt_sander, :trimmer],
    [:hand_sander],
    [:trimmer],
    [:chipper],
    Machine.all,
    [],
  ]
}

test "a course trains one worker on one machine, from three days after it's booked" {
  booked_on = each(1, 4, 20)
  var training = Training()
  training.book(:hana, :router, booked_on)
  expect not training.is_trained_on(:hana, :router, booked_on + 2)
  expect training.is_trained_on(:hana, :router, booked_on + 3)
    and training.is_trained_on(:hana, :router, 99)
  expect not training.is_trained_on(:hana, :chipper, 99)
    and not training.is_trained_on(:eli, :router, 99)
}

test "one worker can take both places, or two can learn the same machine" {
  (worker, machine) = each((Worker.hana, Machine.chipper), (Worker.eli, Machine.router))
  var training = Training()
  training.book(:hana, :router, 1)
  training.book(worker, machine, 1)
  expect training.courses.size == 2 and training.book(:ben, :trimmer, 9) fails :no_course_left
}
