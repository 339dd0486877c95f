// Who may do what. Handlers look inside rows only through these functions, and don't test the
// caller themselves.
//
// A member may play their own games, and nobody else may see them. While there's a join code, only
// those who send it may become members.

import error
import settings
import sha256
import server/http
import server/private_rows { Private, Reader }
import server/saved_state { Tx }
import ./game { Game }
import ./state { State }

// Who is asking. The field is private, so that handlers can't read a row themselves.
pub check Viewer { reader: Reader }

pub fn viewer_for(caller: http.SignedIn<Text>) -> Viewer {
  claim result.reader.owner == caller.id

  Viewer { reader: private_rows.read_as(caller.id) }
}

// Who a change is for, which a handler can't set. Use this inside a change, so that a proof of the
// rules knows it too.
pub fn writer_for(tx: Tx) -> Viewer {
  claim result.reader.owner == tx.user_id

  Viewer { reader: private_rows.read_as(tx.user_id) }
}

// The member whose games the viewer may see. To list them, use `all().under(viewer.member_id())`.
pub fn Viewer.member_id(self) -> Str { @reader.owner }

// The key of one of those games.
pub fn Viewer.key(self, id: Str) -> (Text, Text) { (@member_id(), id) }

// Returns none if the viewer may not see this game.
pub fn read_game(viewer: Viewer, stored: Private<Game>) -> Game? {
  claim if result is not none { stored.owner == viewer.reader.owner }

  stored.read(viewer.reader)
}

// Someone else's game gets 404, as if it didn't exist.
pub fn game(state: State, viewer: Viewer, id: Str) -> Game {
  stored = error.found(state.games.get(viewer.key(id)))
  error.found(read_game(viewer, stored))
}

// Who may make an account.
pub type Joining = open | by_code(settings.Secret)

pub fn joining_from_settings() -> Joining {
  match settings.secret("JOIN_CODE") {
    some(code) if code.expose().char_count() >= 12 => :by_code(code)
    // Even `settings.has` takes an empty variable for one that isn't set, and that mustn't leave
    // the server open.
    none if not Env.names().has("JOIN_CODE") => :open
    else => fail settings.invalid("JOIN_CODE", "must have at least 12 characters")
  }
}

pub fn may_join(joining: Joining, sent_code: Text?) -> Bool {
  claim result == match joining {
    :open => true
    :by_code(code) => sent_code is some(sent) and sent.bytes == code.expose().bytes
  }

  :by_code(code) = joining else return true
  sent_code is some(sent) and sha256.constant_time_eq(sent, code.expose())
}
