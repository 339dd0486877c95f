test "a factory has the usual percentages on every day, with a seed or without" (seed: Seed) {
  for dealt in [Deal(seed).conditions(), draw().conditions()] {
    expect dealt.dustiness.sorted() == machine_percents
    expect dealt.closeness.sorted() == worker_percents
    expect dealt.workloads.all(day => day.all(percent => 75 <= percent <= 125))
  }
}

test "any machine may be the dustiest" {
  var dustiest = Set<Int?>()
  for seed in 0..50 { dustiest.add(conditions_from(seed).dustiness.find(400)) }
  expect dustiest.size == Machine.all.size
}

// If only part of a seed were used, two classes with different seeds could get the same factory.
test "each of a seed's fifteen digits changes the month, and so does each bit" (seed: Seed) {
  step = each(List.filled_by(15, at => 10.pow(at)) + List.filled_by(49, at => 2.pow(at)))
  other = Seed.of(seed + step) else Seed.of(seed - step)
  expect other is some(changed) and conditions_from(changed) != conditions_from(seed)
}

expect conditions_from(1).workloads[0] != conditions_from(1).workloads[1]

// figures/shifts.py starts from these. Old games' reviews also need a seed to keep its meaning.
test "seed 7 deals what it always has" {
  dealt = Deal(7).conditions()
  expect Machine.all.map(machine => dealt.dustiness_of(machine)) == [25, 400, 50, 100, 35, 200]
  expect Worker.all.map(worker => dealt.closeness_of(worker))
    == [100, 100, 80, 110, 90, 190, 70, 130]
  expect Machine.all.map(machine => dealt.workload_of(machine, 8)) == [111, 124, 79, 105, 112, 125]

  // The saw's usual 1,200 mg an hour, at 400% for this factory and 124% for the day.
  expect dealt.dust_from(:rip_saw, 8) == 5_952_000
}

// Answers with the digits of one number, so that counting tries each run of answers once. A
// workload's draw takes no digit.
type Digits { left: Int, for_workloads: Int = 0 }

Digits is Random {
  fn below(edit self, n: Int) -> Int {
    if n == workload_choices { return @for_workloads }
    digit = @left % n
    @left /= n
    digit
  }

  fn bytes(edit self, _n: Int) -> List<u8> { panic("a deal takes no bytes") }
}

test "each order of the machines, or of the workers, comes from just one run of random numbers" {
  (size, orders) = each((6, 720), (8, 40_320))
  var dealt = Set<List<Size>>()
  for run in 0..orders {
    // The 1 that's left over shows that there are no more runs than these.
    var places: List<Size> = List.filled_by(size, at => at), digits = Digits { left: orders + run }
    with Random = edit digits { shuffle(edit places) }
    expect digits.left == 1
    dealt.add(places)
  }

  expect dealt.size == orders
}

fn shuffled(percents: [Size], run: Int) -> List<Size> {
  var dealt = copy percents
  with Random = Digits { left: run } { shuffle(edit dealt) }
  dealt
}

test "a secret factory's two orders depend neither on each other nor on its workloads" (
  machines: u16,
  workers: u16,
  workload: u8,
) {
  var digits = Digits {
    left: machines % 720 + 720 * Int(workers),
    for_workloads: workload % workload_choices,
  }

  with Random = edit digits {
    dealt = draw().conditions()
    expect dealt.dustiness == shuffled(machine_percents, machines)
    expect dealt.closeness == shuffled(worker_percents, workers)
  }
}
