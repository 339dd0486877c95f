// What a player is told of one game, or why they're refused. secrecy.stet proves that none of it
// gives a hint, so put any new reply here and add it there. The routes send just what these return,
// except that `retry` returns a whole Game, which its route saves and shows only as a GameView.
import ./air_view { AirView }
import ./factory
import ./game { Game, Move }
import ./game_view { GameView }
import ./refusal
import ./review { Review }
import ./rota_view { RotaView }

pub fn air(game: Game) -> AirView {
  AirView(game.controls, game.today() else factory.days_in_month)
}

pub fn rota(game: Game) -> RotaView {
  RotaView(game.swaps, game.training, game.today() else factory.days_in_month)
}

pub fn review(game: Game) -> Review {
  Review(game.reveal() else fail refusal.explain(:month_not_over))
}

// A new game in an earlier one's factory. Playing it shows what everyone breathes there, so it has
// to wait until that's no secret.
pub fn retry(earlier_id: Str, earlier: Game) -> Game {
  claim fails == earlier.is_secret()
  claim if succeeds {
    result.is_fresh_go_at(earlier) and result.retry_of() == earlier_id
  }

  Game(earlier.known_deal() else fail refusal.explain(:too_soon_to_retry), :retry(earlier_id))
}

// Makes a move, and returns the game as it then stands.
pub fn move(id: Str, edit game: Game, made: Move) -> GameView {
  game.play(made) catch reason { fail refusal.explain(reason) }
  GameView(id, game)
}
