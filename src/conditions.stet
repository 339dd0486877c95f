// What a player has to find out: which machines are dustiest, and who works closest to the dust.
import random
import ./factory { Day, Machine }
import ./rota { Worker }

// Picks a factory's conditions. Games with the same seed play alike.
pub type Seed = Int where 0 <= it <= max_seed

// As many digits as every reader of JSON keeps exactly, since a review's seed can be played again.
pub const max_seed = 999_999_999_999_999

// Each seed deals out the same percentages of the usual figures in its own order, so that every
// factory has a bad machine and a bad habit to find.
const machine_percents: [Size; 6] = [25, 35, 50, 100, 200, 400]
const worker_percents: [Size; 8] = [70, 80, 90, 100, 100, 110, 130, 190]

// Picks a secret factory.
pub fn draw() -> Seed {
  // Each machine's workload on each day is a random number of its own, from 75 to 125. So however
  // many of them a player learns, in however many games, they say nothing of the rest.
  claim every day: Day, machine: Machine {
    Random.below.calls.get(6 * (day - 1) + Int(machine)) is some(call)
      and call.args.n == 51
      and call.result == Conditions(result, day).workload[Int(machine)] - 75
  }

  Random.below(max_seed + 1)
}

pub type Conditions { dustiness: [Size; 6], closeness: [Size; 8], workload: [Size; 6] }

// The machines and the workers keep their ways all month, but each day has its own workload.
pub fn Conditions.new(seed: Seed, day: Day) -> Conditions {
  var month = random.stream(seed, 0), today = random.stream(seed, day)
  var dealt = Conditions {
    dustiness: machine_percents,
    closeness: worker_percents,
    workload: [0; 6],
  }

  month.shuffle(edit dealt.dustiness)
  month.shuffle(edit dealt.closeness)
  for edit percent in dealt.workload { percent = 75 + today.below(51) }
  dealt
}

// The micrograms that a machine gives off in an hour's work.
pub fn Conditions.dust_from(self, machine: Machine) -> Size {
  1_000 * machine.usual_dust * @dustiness_of(machine) * @workload[Int(machine)] / (100 * 100)
}

// A machine's dust over the month, as a percentage of the handbook's figure.
pub fn Conditions.dustiness_of(self, machine: Machine) -> Size { @dustiness[Int(machine)] }

// How much of a machine's dust a worker at it meets, as a percentage of what most people would.
pub fn Conditions.closeness_of(self, worker: Worker) -> Size { @closeness[Int(worker)] }
