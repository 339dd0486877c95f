// The stored data, and the rules that it follows. Each change is synced to a log on disk before its
// response is sent.
import server/private_rows { Private }
import server/saved_state { Tx }
import server/store
import ./access
import ./game { Game }

const max_games = 200

// A game's key is its owner and its id. Only access.stet can look inside a `Private` row.
pub type State { pub games: store.Table<(Text, Text), Private<Game>> = store.Table() }
pub State is store.Tables

pub const database = saved_state.Database<State>.new()

// Deletes a removed member's games. The library calls it as that member.
pub fn State.remove_member(edit self, edit tx: Tx, _member_id: Str) {
  State { games: _ } = self  // A new table won't compile until it's listed here.
  _ = @games.remove_range(:under(tx.user_id))
}

pub State is saved_state.Stored {
  keeps_members = true

  // This runs after every change, whichever route made it. If a rule is broken, nothing is saved.
  fn rules(before: State, after: State, edit tx: Tx) {
    State { games } = after  // A new table won't compile until it's listed here.

    only_own_games = games.all_changes(before.games, ((owner, _), _, _) => owner == tx.user_id)
    kept_only_own_games = tx.keeps_rule("a member can change only their own games", only_own_games)
    proved require kept_only_own_games

    // A game's owner decides who can read it.
    true_owner = games.all_new_values(before.games, row => row.owner, id => id == tx.user_id)
    kept_true_owner = tx.keeps_rule("a game belongs to the member who started it", true_owner)
    proved require kept_true_owner

    // A Game's own methods keep this, but a route could still save another Game in its place.
    viewer = access.writer_for(tx)
    only_goes_on = games.all_changes(before.games, (_, old_row, new_row) => {
      (some(was), some(now)) = (old_row, new_row) else return true
      access.read_game(viewer, was) is some(earlier)
        and access.read_game(viewer, now) is some(later)
        and later.goes_on_from(earlier)
    })

    kept_only_goes_on =
      tx.keeps_rule("a game keeps its factory, origin and terms, and the days worked", only_goes_on)
    proved require kept_only_goes_on

    tx.guard_rule(
      "a member has at most 200 games",
      games.count_under(tx.user_id) <= max(max_games, before.games.count_under(tx.user_id)),
      message: "You have too many games. Delete one first.",
    )
  }
}
