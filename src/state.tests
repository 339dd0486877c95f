// These tests break each rule in `State.rules` on purpose. The routes never do, so nothing else
// would notice if a rule were weakened or removed.
import ./conditions { Deal, Seed }
import ./game { Move, seeded_game }

// Returns whether the rules let `user_id` make this edit, starting from a State in which Ann has
// one game.
fn is_allowed(user_id: Str, anns: Game = seeded_game(1), make_edit: fn(edit State)) -> Bool {
  var before = State {}
  before.games.put(("ann", "0"), Private("ann", anns))
  var after = copy before, tx = saved_state.fake_tx(user_id, Moment.epoch())
  make_edit(edit after)
  saved_state.run_rules(before, after, edit tx)
  tx.broken_rule is none  // It's an Error, whose text() is the rule's message, or else its name.
}

fn add_game(edit state: State, owner: Str, number: Int) {
  state.games.put((owner, "{number}"), Private(owner, seeded_game(1)))
}

test "a member can change only their own games" {
  expect is_allowed("ann", state => state.games.remove(("ann", "0")))
  expect not is_allowed("bo", state => state.games.remove(("ann", "0")))
  expect not is_allowed("bo", state => add_game(edit state, "ann", 1))
}

test "a game belongs to the member who started it" {
  game = Private("ann", seeded_game(1))
  expect not is_allowed("bo", state => state.games.insert(("bo", "1"), game))
}

// Returns whether Ann may save `later` in place of `earlier`.
fn may_replace(earlier: Game, later: Game) -> Bool {
  is_allowed("ann", earlier, state => state.games.put(("ann", "0"), Private("ann", later)))
}

fn played(seed: Seed, moves: [Move]) -> Game {
  var game = seeded_game(seed)
  for move in moves { game.play(move) }
  game
}

test "a game keeps its seed and the days that were worked" {
  (monday, booth) = (Move.work_shift(1, [:ada]), Move.buy_hood(:rip_saw, :booth))
  expect may_replace(played(1, [monday]), played(1, [monday, booth, :work_shift(2, [])]))
  expect not may_replace(seeded_game(1), seeded_game(2))
  expect not may_replace(played(1, [monday]), seeded_game(1))
  expect not may_replace(played(1, [monday]), played(1, [booth, monday]))
  expect not may_replace(played(1, [monday]), played(1, [:work_shift(1, [:ben])]))
}

test "a game keeps a factory that has no seed" {
  (first, second) = (conditions.draw(), conditions.draw())
  secret = Game(first, :kept_secret)
  expect may_replace(secret, secret)
  expect may_replace(secret, Game(second, :kept_secret)) == (first == second)
  expect not may_replace(secret, Game(Deal(1), :kept_secret))
}

test "a game keeps its origin" {
  expect may_replace(Game(Deal(1), :retry("a")), Game(Deal(1), :retry("a")))
  expect not may_replace(Game(Deal(1), :retry("a")), Game(Deal(1), :retry("b")))
  expect not may_replace(Game(Deal(1), :kept_secret), Game(Deal(1), :given_seed))
}

test "a member has at most 200 games" {
  expect is_allowed("ann", state => for i in 1..200 { add_game(edit state, "ann", i) })
  expect not is_allowed("ann", state => for i in 1..201 { add_game(edit state, "ann", i) })
}

test "a removed member's games are deleted, and nobody else's are" {
  var state = State {}, tx = saved_state.fake_tx("ann", Moment.epoch())
  for owner in ["ann", "bo"] { add_game(edit state, owner, 0) }
  state.remove_member(edit tx, "ann")
  expect state.games.size() == 1 and state.games.has(("bo", "0"))
}
