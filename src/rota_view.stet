// Everyone's week and training, as the handbook gives them or as they stand in a game.
import json { Json }
import ./factory { Day, Machine }
import ./rota { Task, Weekday, Worker }
import ./swaps { Swap, tasks_with }
import ./training { Training }

pub data RotaView is Json { workers: List<WorkerEntry> }

pub data WorkerEntry {
  worker: Worker,
  role: Text,
  trained_on: List<Machine>,
  hours: Map<Text, List<Task>>,
}

pub fn RotaView.new(swaps: [Swap], training: Training, day: Day) -> RotaView {
  RotaView {
    workers: Worker.all.map(worker => WorkerEntry {
      worker,
      role: worker.role,
      trained_on: Machine.all.filter(machine => training.is_trained_on(worker, machine, day)),
      hours: week_of(swaps, worker),
    }),
  }
}

fn week_of(swaps: [Swap], worker: Worker) -> Map<Text, List<Task>> {
  var week = Map<Text, List<Task>>()
  for weekday in Weekday.all {
    week[weekday.name] = copy tasks_with(swaps, worker, weekday)[..]
  }

  week
}
