// Makes the controls that tests use.
import ./controls { Controls, Fan, Hood }
import ./factory { Door, Machine }

pub data Plan { hoods: List<(Machine, Hood)> = [], fans: List<Fan> = [], propped: List<Door> = [] }

// Keeps as much of a generated plan as the game allows.
pub fn Plan.controls(self) -> Controls {
  var made = Controls()
  for (machine, hood) in @hoods {
    made.buy_hood(machine, hood) catch _ {}
  }

  for fan in @fans {
    made.set_fans(made.fans + [fan]) catch _ {}
  }

  made.prop_doors(@propped)
  made
}
