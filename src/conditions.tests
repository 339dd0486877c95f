test "a factory keeps its ways all month" (seed: Seed, day: Day) {
  (first, later) = (Conditions(seed, 1), Conditions(seed, day))
  expect later.dustiness == first.dustiness and later.closeness == first.closeness
  expect later.dustiness.sorted() == machine_percents
    and later.closeness.sorted() == worker_percents
  expect later.workload.all(percent => 75 <= percent <= 125)
}

test "any machine may be the dustiest" {
  var dustiest = Set<Int?>()
  for seed in 0..50 { dustiest.add(Conditions(seed, 1).dustiness.find(400)) }
  expect dustiest.size == Machine.all.size
}

expect Conditions(1, 1).workload != Conditions(1, 2).workload
