// Proves that samplers are the only way to learn anything before the review. Each proof takes two
// games that were played alike, whatever their factories and their exposures, and compares the
// replies. Nothing calls this code.
import error
import ./conditions { Deal }
import ./game { Game, Move, Origin }
import ./game_view { GameSummary, GameView }
import ./replies
import ./review { Review }

type Outcome<T> = replied(T) | refused(error.Error)

fn review_outcome(game: Game) -> Outcome<Review> {
  :replied(replies.review(game) catch refusal { return :refused(refusal) })
}

fn move_outcome(id: Str, edit game: Game, move: Move) -> Outcome<GameView> {
  :replied(replies.move(id, edit game, move) catch refusal { return :refused(refusal) })
}

fn retry_outcome(id: Str, game: Game) -> Outcome<Game> {
  :replied(replies.retry(id, game) catch refusal { return :refused(refusal) })
}

// New games start alike, whoever picked their factories.
pub proof fn deal_is_hidden(deal: Deal, other: Deal, origin: Origin, its_origin: Origin) {
  spec a = Game(deal, origin)
  spec b = Game(other, its_origin)
  claim if a.retry_of() == b.retry_of() { a.was_played_like(b) and a.has_results_like(b) }
}

// Until a secret game's month is over, there's no second game in its factory to learn from, and the
// refusal is always the same.
pub fn retry_gives_no_hint(id: Str, a: Game, b: Game) -> ProofOnly<Bool> fails nothing {
  proved require a.origin is :kept_secret and a.today() is not none
  proved require b.origin is :kept_secret and b.today() is not none

  claim result

  (first, second) = (retry_outcome(id, a), retry_outcome(id, b))
  proof_only(first is :refused(_) and identical(first, second))
}

// A game's own view shows nothing but the results that are back from the lab.
pub fn view_shows_only_results(id: Str, a: Game, b: Game) -> ProofOnly<Bool> fails nothing {
  proved require a.was_played_like(b) and a.has_results_like(b)

  claim result

  proof game.samples_are_alike(a, b)
  (first, second) = (GameView(id, a), GameView(id, b))
  proof_only(identical(first, second))
}

// Until the month is over, the list, the air view, the rota and the review's refusal show nothing
// at all.
pub fn other_views_give_no_hint(id: Str, a: Game, b: Game) -> ProofOnly<Bool> fails nothing {
  proved require a.was_played_like(b) and a.today() is not none

  claim result

  first = (GameSummary(id, a), replies.air(a), replies.rota(a), review_outcome(a))
  second = (GameSummary(id, b), replies.air(b), replies.rota(b), review_outcome(b))
  proof_only(identical(first, second))
}

// A move is refused in both games for the same reason, or else shows nothing but the results that
// are then back. Either way the games are still played alike, so this holds for every later move.
pub fn move_gives_no_hint(id: Str, edit a: Game, edit b: Game, move: Move) -> ProofOnly<Bool>
    fails nothing {
  proved require a.was_played_like(b)

  // Swaps are the only move that depends on exposure, and only on the results that are already
  // back.
  proved require if move is :set_swaps(_) { a.has_results_like(b) }

  claim result

  proof if a.has_results_like(b) { game.samples_are_alike(a, b) }
  first = move_outcome(id, edit a, move)
  second = move_outcome(id, edit b, move)
  proof if a.has_results_like(b) { game.samples_are_alike(a, b) }
  was_refused = first is :refused(_) or second is :refused(_)

  // These two steps only make the proof quicker.
  prove (first is :refused(_)) == (second is :refused(_))
  prove a.was_played_like(b)
  proof_only(
    a.was_played_like(b) and if was_refused or a.has_results_like(b) { identical(first, second) }
  )
}
