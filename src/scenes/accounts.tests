// Logging out, and deleting an account.
import json
import server/scenarios { kill, start, wait }
import ../main { with_server }
import ./helpers/readings { refusal_of }
import ./helpers/requests { leave, log_in, new_game, new_player, new_session, path_of }

test "logging out ends just that session, even across a restart" with scenarios {
  with_server(() => {
    first = new_player("cy")
    path = new_game(first)
    second = new_session("cy")
    expect first.post("/logout", "").status() == 204
    expect first.get(path).status() == 401 and second.get(path).status() == 200

    kill()
    start([])
    expect first.get(path).status() == 401 and second.get(path).status() == 200
  })
}

test "deleting an account takes its password, however old the session is" with scenarios {
  age = each(0s, 24h)
  with_server(() => {
    ann = new_player("ann")
    path = new_game(ann)
    wait(age)
    expect refusal_of(leave(ann, `{"password":"not the password"}`)) == "403 bad_password"
    expect refusal_of(ann.delete("/me")) == "403 bad_password"
    expect ann.get(path).status() == 200

    expect leave(ann, `{"password":"ann password"}`).status() == 204
    expect ann.get(path).status() == 401 and log_in("ann").status() == 401
  })
}

test "a password that isn't text deletes no account, even just after logging in" with scenarios {
  with_server(() => {
    _ = new_player("bo")
    bo = new_session("bo")
    for body in [`{"password":null}`, `{"password":7}`] {
      expect refusal_of(leave(bo, body)) == "403 bad_password"
    }

    expect log_in("bo").status() == 200
  })
}

// What might be sent in place of the right password.
type Guess = as_text(Text) | as_json(json.Sample) | as_whole_body(Text)

data Leaving is json.Json { password: Text }

// Seconds since logging in. The clock may have been set back.
type SessionAge = Int where -3_600 <= it <= 3_600

test "at any time, only its password deletes an account, and a refusal loses nothing" (
  guess: Guess,
  age: SessionAge,
  logs_in_again: Bool,
) with scenarios {
  set_time_limit(120s)
  with_server(() => {
    joined = new_player("ann")
    ann = if logs_in_again { new_session("ann") } else { joined }
    started = ann.post("/games", `{}`)
    scenarios.move_clock(Duration.from_seconds(age))
    body = match guess {
      :as_text(text) => json.object().put("password", text).finish()
      :as_json(value) => json.object().put("password", value.tree()).finish()
      :as_whole_body(text) => text
    }

    if json.try_decode<Leaving>(body)?.password != "ann password" {
      expect refusal_of(leave(ann, body)) == "403 bad_password"
      expect ann.get(path_of(started)).body == started.body
    }

    expect leave(ann, `{"password":"ann password"}`).status() == 204
    expect log_in("ann").status() == 401
  })
}

test "after five wrong passwords, a guesser has to wait, even in a new session" with scenarios {
  with_server(() => {
    ann = new_player("ann")
    had_to_wait = List.filled_by(7, _ => {
      began = Clock.monotonic()
      expect refusal_of(leave(ann, `{"password":"a guess"}`)) == "403 bad_password"
      Clock.monotonic() - began > 1s
    })

    expect had_to_wait == [false, false, false, false, false, true, true]
    expect leave(ann, `{"password":"ann password"}`).status() == 204
  })
}

test "a missing password doesn't count as a guess" with scenarios {
  with_server(() => {
    cy = new_player("cy")
    began = Clock.monotonic()
    for _ in 0..6 { expect refusal_of(cy.delete("/me")) == "403 bad_password" }
    expect refusal_of(leave(cy, `{"password":"a guess"}`)) == "403 bad_password"
    expect Clock.monotonic() - began < 1s
  })
}

test "whoever takes a deleted account's name gets none of its games or sessions" with scenarios {
  with_server(() => {
    gone = new_player("cy")
    path = new_game(gone)
    expect leave(gone, `{"password":"cy password"}`).status() == 204

    newcomer = new_player("cy")
    expect newcomer.get("/games").json_at("games") == "[]" and newcomer.get(path).status() == 404
    expect gone.get("/games").status() == 401 and gone.get(path).status() == 401
  })
}

test "deleting an account takes its games off the disk, and nobody else's" with scenarios {
  with_server(() => {
    (ann, bo) = (new_player("ann"), new_player("bo"))
    for _ in 0..2 { _ = new_game(ann) }
    kept = new_game(bo)
    expect scenarios.stored_rows("games").size == 3

    expect leave(ann, `{"password":"ann password"}`).status() == 204
    wait(1m)
    expect scenarios.stored_rows("games").size == 1 and bo.get(kept).status() == 200
  })
}
