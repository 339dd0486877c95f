// Proves that the same moves in a retry give the same results as in the game that it came from.
part of game

// Whether two games are the same in all but their origins and their terms.
pub spec fn Game.stands_like(self, other: Game) -> Bool {
  @deal == other.deal
    and identical(@controls, other.controls)
    and identical(@shifts, other.shifts)
    and @swaps == other.swaps
    and @training.courses == other.training.courses
}

// A retry stands where the earlier game did on its first morning.
pub proof fn retry_starts_alike(retry: Game, earlier: Game) {
  require retry.is_fresh_go_at(earlier)

  claim retry.stands_like(Game(earlier.deal, earlier.origin))
}

// From then on, a move is refused in both for the same reason, or else leaves them alike again.
pub fn same_move_has_same_result(edit a: Game, edit b: Game, move: Move) -> ProofOnly<Bool>
    fails nothing {
  proved require a.stands_like(b)

  claim result

  (first, second) = (refusal_of(edit a, move), refusal_of(edit b, move))
  proof_only(first == second and a.stands_like(b))
}

fn refusal_of(edit game: Game, move: Move) -> Refusal? {
  game.play(move) catch reason { return reason }
  none
}
