// One player's month at the factory.
import server/store
import ./controls { Controls }

// Picks what's hidden about a factory. Games with the same seed play alike.
pub type Seed = Int where 0 <= it <= max_seed
pub const max_seed = 999_999_999

pub type Game { seed: Seed, pub controls: Controls }
pub Game is store.Row
pub Game is Equal

pub fn Game.new(seed: Seed) -> Game { Game { seed, controls: Controls() } }
