// Games that scenes on several subjects start from.
import server/scenarios { TestClient }
import ../../factory { Door }
import ./requests { blow_into, buy_booths, new_game, prop, work }

// Props every door, and sets fans blowing into the mill and sanding.
pub fn air_out(player: TestClient, path: Str) {
  prop(player, path, Door.all)
  blow_into(player, path, [:mill, :sanding])
}

pub fn aired_game(player: TestClient, seed: Int) -> Text {
  path = new_game(player, seed)
  air_out(player, path)
  path
}

// An aired game on the morning of day 3. Monday's three results are back, and Tuesday's aren't.
pub fn sampled_game(player: TestClient) -> Text {
  path = aired_game(player, seed: 148)
  _ = work(player, path, 1, ["ada", "cleo", "eli"])
  _ = work(player, path, 2, ["ben", "dev", "fay"])
  path
}

// A sampled game on the morning of day 4, with the money spent on two booths that don't help Dev.
pub fn two_booths_game(player: TestClient) -> Text {
  path = sampled_game(player)
  expect work(player, path, 3).status() == 200
  buy_booths(player, path, ["router", "chipper"])
  path
}
