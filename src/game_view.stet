// What a player is shown of a game while it's being played.
import json { Json }
import ./controls { Fan, Hood }
import ./factory { Door, Machine }
import ./game { Game }

pub data GameView {
  id: Text,
  money_left: Int,
  hoods: List<FittedHood>,
  fans: List<Fan>,
  propped: List<Door>,
}

pub GameView is Json { writes_null = true }

pub data FittedHood { machine: Machine, hood: Hood }

pub fn GameView.new(id: Str, game: Game) -> GameView {
  GameView {
    id,
    money_left: game.controls.money_left(),
    hoods: game.controls.hoods.map((machine, hood) => FittedHood { machine, hood }),
    fans: game.controls.fans,
    propped: game.controls.propped.keys(),
  }
}
