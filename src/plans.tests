// Makes the controls and the swaps that tests use.
import ./controls { Controls, Fan, Hood }
import ./factory { Door, Machine }
import ./rota { Hour, Weekday, Worker }
import ./swaps { Swap }

pub data Plan { hoods: List<(Machine, Hood)> = [], fans: List<Fan> = [], propped: List<Door> = [] }

// Keeps as much of a generated plan as the game allows.
pub fn Plan.controls(self) -> Controls {
  var made = Controls()
  for (machine, hood) in @hoods {
    made.buy_hood(machine, hood) catch _ {}
  }

  for fan in @fans {
    made.set_fans(made.fans + [fan]) catch _ {}
  }

  made.prop_doors(@propped)
  made
}

// The plan that figures/shifts.py calls `fitted`. It has a starved booth, and an arm in a draught.
pub fn fitted() -> Plan {
  Plan {
    hoods: [(:rip_saw, :arm), (:trimmer, :booth), (:belt_sander, :arm)],
    fans: [
      Fan { from: :outdoors, to: :mill, speed: :high },
      Fan { from: :sanding, to: :canteen, speed: :low },
    ],
    propped: [:loading_bay, :store_mill, :mill_sanding, :east_door, :office_assembly],
  }
}

pub data Roster { wanted: List<(Weekday, Hour, Hour, Worker, Worker)> }

// Keeps as many of the generated swaps as fit together. Each has one hour or two.
pub fn Roster.swaps(self) -> List<Swap> {
  var kept = List<Swap>()
  for (weekday, first, second, worker, cover) in @wanted {
    swap = Swap { weekday, hours: Set.of([first + 1, second + 1]).keys(), worker, cover }
    swaps.check_fit(kept + [swap]) catch _ { continue }
    kept.push(swap)
  }

  kept
}
