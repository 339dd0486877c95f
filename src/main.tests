// The tests of the server as a whole. Each other subject has a file of its own in scenes/.
import json
import server/access_test { Customer }
import server/request_search
import server/scenarios { anonymous, as_user }
import server/two_worlds
import ./scenes/helpers/requests {
  book, buy, covering, leave, mill_fan, new_game, new_player, new_session, retry, set_swaps, work,
}

// Runs the real server on a simulated network, disk and clock.
pub fn with_server(scenario: fn()) { scenarios.run(main, scenario) }

// The same, with one variable in the server's environment.
pub fn with_setting(setting: Text, autostart: Bool = true, scenario: fn()) {
  scenarios.run(main, autostart: autostart, settings: [setting], scenario)
}

test "anyone can ask whether the server is up" with scenarios {
  with_server(() => { expect anonymous().get("/healthz").status() == 200 })
}

// The next three tests find each route by themselves. The library calls a player a Customer.
fn set_up_player(name: Str) -> Customer {
  (owner, spare) = (new_player(name), new_session(name))
  path = new_game(owner)
  _ = buy(owner, path, "router", "booth")
  _ = owner.put("{path}/fans", mill_fan)
  _ = work(owner, path, 1, ["ada", "ben"])
  _ = work(owner, path, 2)
  expect set_swaps(owner, path, [covering(:gus, :ada, [1])]).status() == 200
  _ = book(owner, path, "hana", "router")
  finished = new_game(owner)
  for day in 1..=20 { _ = work(owner, finished, day) }
  _ = owner.get("{finished}/review")
  expect retry(owner, finished).status() == 201

  // The twin has the owner's password, so that a copy of this request works for the owner too.
  joined = anonymous().post("/join", "name={name}2&password={name}+password", :form)
  twin = as_user("{name}2").with_login(joined)
  expect leave(twin, json.object().put("password", "{name} password").finish()).status() == 204
  Customer { people: [owner], leavers: [(spare, spare.new_request("POST", "/logout", ""))] }
}

test "each route keeps players apart" with scenarios {
  set_time_limit(5m)
  access_test.run(with_server, set_up_player)
}

// This fails if a generated request breaks a rule in state.stet, causes a panic or gets a 500.
test "no sequence of requests breaks a rule" (seed: request_search.Seed) with scenarios {
  set_time_limit(5m)
  request_search.run(with_server, seed, set_up_player)
}

test "nobody else can tell that Ann has a game" with scenarios {
  two_worlds.run(with_server, worlds => {
    (ann, bo) = (new_player("ann"), new_player("bo"))
    path = new_game(bo)
    _ = bo.put("{path}/doors", `{"propped":["east_door"]}`)
    _ = set_swaps(bo, path, [])
    _ = worlds.secretly(owner: ann, outsiders: [bo, anonymous()], () => ann.post("/games", `{}`))
  })
}
