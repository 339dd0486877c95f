// What a player is shown of their games, apart from the review.
import json { Json }
import ./controls { Fan, Hood }
import ./exposure { Milligrams }
import ./factory { Door, Machine }
import ./game { Game }
import ./rota { Task, Worker, hours_in_shift }
import ./score { Score }
import ./swaps { Swap }
import ./training { Course }

pub data GameView {
  id: Text,
  retry_of: Text?,
  today: Int?,
  money_left: Int,
  hoods: List<FittedHood>,
  fans: List<Fan>,
  propped: List<Door>,
  swaps: List<Swap>,
  courses: List<Course>,
  samples: List<SampleView>,
}

pub GameView is Json { writes_null = true }

pub data FittedHood { machine: Machine, hood: Hood }
pub data SampleView { day: Int, worker: Worker, tasks: [Task; hours_in_shift], mg_m3: Milligrams? }
pub SampleView is Json { writes_null = true }

pub fn GameView.new(id: Str, game: Game) -> GameView {
  // It shows each sample as the lab reports it.
  spec reported = game.samples()
  claim result.samples.size == reported.size and every at, shown in result.samples {
    shown.day == reported[at].day
      and shown.worker == reported[at].worker
      and shown.tasks == reported[at].tasks
      and shown.mg_m3?.units == reported[at].level
  }

  GameView {
    id,
    retry_of: game.retry_of(),
    today: game.today(),
    money_left: game.controls.money_left(),
    hoods: game.controls.hoods.map((machine, hood) => FittedHood { machine, hood }),
    fans: game.controls.fans,
    propped: game.controls.propped.keys(),
    swaps: game.swaps,
    courses: game.training.courses,
    samples: game.samples().map(sample => {
      mg_m3 = sample.level.map(level => Milligrams.units(level))
      SampleView { day: sample.day, worker: sample.worker, tasks: sample.tasks, mg_m3 }
    }),
  }
}

pub data GameSummary { id: Text, retry_of: Text?, today: Int?, score: Int? }
pub GameSummary is Json { writes_null = true }

pub fn GameSummary.new(id: Str, game: Game) -> GameSummary {
  GameSummary {
    id,
    retry_of: game.retry_of(),
    today: game.today(),
    score: game.reveal().map(month => Score(month.shifts).points),
  }
}
