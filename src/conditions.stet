// What a player has to find out: which machines are dustiest, and who works closest to the dust.
import random
import server/store
import ./factory { Day, Machine, days_in_month }
import ./rota { Worker }

// Picks a factory's conditions. Games with the same seed play alike.
pub type Seed = Int where 0 <= it <= max_seed

// As many digits as every reader of JSON keeps exactly, since a review's seed can be played again.
const max_seed = 999_999_999_999_999

// Each factory is dealt the same percentages of the usual figures in its own order, so that every
// one has a bad machine and a bad habit to find.
const machine_percents: [Size; 6] = [25, 35, 50, 100, 200, 400]
const worker_percents: [Size; 8] = [70, 80, 90, 100, 100, 110, 130, 190]

// A machine's workload on a day is a whole percentage of its usual one, and each is as likely.
const lightest_workload = 75
const heaviest_workload = 125
const workload_choices = heaviest_workload - lightest_workload + 1

// A factory's month. Its machines and workers keep their ways, but each day has its own workloads.
pub type Conditions {
  dustiness: [Size; 6],
  closeness: [Size; 8],
  workloads: [[Size; 6]; days_in_month],
}

pub Conditions is store.Row
pub Conditions is Equal

// The micrograms that a machine gives off in an hour's work on a day.
pub fn Conditions.dust_from(self, machine: Machine, day: Day) -> Size {
  1_000 * machine.usual_dust * @dustiness_of(machine) * @workload_of(machine, day) / (100 * 100)
}

fn Conditions.workload_of(self, machine: Machine, day: Day) -> Size {
  @workloads[day - 1][Int(machine)]
}

// A machine's dust over the month, as a percentage of the handbook's figure.
pub fn Conditions.dustiness_of(self, machine: Machine) -> Size { @dustiness[Int(machine)] }

// How much of a machine's dust a worker at it meets, as a percentage of what most people would.
pub fn Conditions.closeness_of(self, worker: Worker) -> Size { @closeness[Int(worker)] }

// What a game saves of its factory. A seed can be found from a few samples, by searching, so a new
// secret factory has none, and its conditions are saved whole.
pub type Deal { source: Source }

pub Deal is store.Row {
  version = 2
  fn upgrade(take old: Seed) -> Deal { Deal(old) }  // Games used to save just a seed.
}

pub Deal is Equal

type Source = seeded(Seed) | drawn(Conditions)

pub fn Deal.new(seed: Seed) -> Deal {
  claim result.seed() == seed

  Deal { source: :seeded(seed) }
}

// Deals a secret factory. It mustn't use the module `random`, whose numbers can be predicted.
pub fn draw() -> Deal {
  // Each machine's workload on each day is a random number of its own, from 75 to 125. So however
  // many of them a player learns, in however many games, they say nothing of the rest.
  claim every day: Day, machine: Machine {
    Random.below.calls.get(6 * (day - 1) + Int(machine)) is some(call)
      and call.args.n == 51
      and call.result == result.conditions().workload_of(machine, day) - 75
  }

  claim is_permutation(result.conditions().dustiness, [25, 35, 50, 100, 200, 400])
  claim is_permutation(result.conditions().closeness, [70, 80, 90, 100, 100, 110, 130, 190])
  claim result.seed() is none

  var workloads: [[Size; 6]; days_in_month] = [[0; 6]; days_in_month]
  for at in 0..6 * days_in_month {
    invariant Random.below.calls.size == at and every done, call in Random.below.calls {
      call.args.n == 51 and call.result == workloads[done / 6][done % 6] - 75
    }

    workloads[at / 6][at % 6] = lightest_workload + Random.below(workload_choices)
  }

  var dustiness = machine_percents, closeness = worker_percents
  shuffle(edit dustiness)
  shuffle(edit closeness)
  Deal { source: :drawn(Conditions { dustiness, closeness, workloads }) }
}

// Fisher and Yates's shuffle, which makes every order as likely.
fn shuffle(edit percents: [Size]) {
  claim is_permutation(percents, old percents)

  for at in 1..percents.size { percents.swap(at, Random.below(at + 1)) }
}

// The seed that a player could give for this factory, if there is one.
pub fn Deal.seed(self) -> Seed? {
  if @source is :seeded(seed) { seed } else { none }
}

pub fn Deal.conditions(self) -> Conditions {
  match @source {
    :seeded(seed) => conditions_from(seed)
    :drawn(conditions) => conditions
  }
}

// Saved games have just their seed, so this has to go on dealing what it always has.
fn conditions_from(seed: Seed) -> Conditions {
  var dealt = Conditions {
    dustiness: machine_percents,
    closeness: worker_percents,
    workloads: [[0; 6]; days_in_month],
  }

  var month = random.stream(seed, 0)
  month.shuffle(edit dealt.dustiness)
  month.shuffle(edit dealt.closeness)
  for day in 1..=days_in_month {
    var today = random.stream(seed, day)
    for edit percent in dealt.workloads[day - 1] {
      percent = lightest_workload + today.below(workload_choices)
    }
  }

  dealt
}
