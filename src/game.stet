// One player's month at the factory.
import server/store
import ./conditions { Seed }
import ./controls { Controls }

pub type Game { seed: Seed, pub controls: Controls }
pub Game is store.Row
pub Game is Equal

pub fn Game.new(seed: Seed) -> Game { Game { seed, controls: Controls() } }
