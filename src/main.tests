// These tests run the real server on a simulated network, disk and clock.
import tasks
import server/access_test { Customer }
import server/request_search
import server/scenarios { Reply, TestClient, anonymous, as_user, day, kill, start, wait }
import server/two_worlds

fn with_server(scenario: fn()) { scenarios.run(main, scenario) }

fn sign_up(name: Str) -> TestClient {
  as_user(name).with_login(anonymous().post("/join", "name={name}&password={name}+password", :form))
}

fn log_in(name: Str) -> TestClient {
  as_user(name)
    .with_login(anonymous().post("/login", "name={name}&password={name}+password", :form))
}

test "a game is started once for each idempotency key, even across a crash" with scenarios {
  with_server(() => {
    ann = sign_up("ann").with_header("idempotency-key", "k")
    id = ann.post("/games", `{}`).text_at("id")
    kill()
    start([])
    expect ann.post("/games", `{}`).text_at("id") == id
  })
}

test "starting a game takes an account, and a seed that's in range" with scenarios {
  with_server(() => {
    expect anonymous().post("/games", `{}`).status() == 401
    ann = sign_up("ann")
    expect ann.post("/games", `{"seed":999999999}`).status() == 201
    expect ann.post("/games", `{"seed":1000000000}`).status() == 400
    expect ann.post("/games", `{"seed":-1}`).status() == 400
  })
}

test "anyone can read the handbook" with scenarios {
  with_server(() => {
    handbook = anonymous().get("/factory")
    expect handbook.int_at("rooms.size") == 6 and handbook.int_at("month.size") == 20
    expect handbook.json_at("doors.0.between") == `["outdoors","store"]`
    expect handbook.text_at("workers.0.hours.monday.0") == "saw"
    expect handbook.text_at("month.1.weekday") == "tuesday"
  })
}

// The next three tests find each route by themselves.
fn set_up_customer(name: Str) -> Customer {
  (owner, spare) = (sign_up(name), log_in(name))
  Customer { people: [owner], leavers: [(spare, spare.new_request("POST", "/logout", ""))] }
}

test "each route keeps players apart" with scenarios {
  set_time_limit(5m)
  access_test.run(with_server, set_up_customer)
}

// This fails if a generated request breaks a rule in state.stet, causes a panic or gets a 500.
test "no sequence of requests breaks a rule" (seed: request_search.Seed) with scenarios {
  request_search.run(with_server, seed, set_up_customer)
}

test "nobody else can tell that Ann has a game" with scenarios {
  two_worlds.run(with_server, worlds => {
    (ann, bo) = (set_up_customer("ann").people[0], set_up_customer("bo").people[0])
    _ = worlds.secretly(owner: ann, outsiders: [bo, anonymous()], () => ann.post("/games", `{}`))
  })
}

test "an old session needs the password to delete the account" with scenarios {
  with_server(() => {
    ann = sign_up("ann")
    wait(day)
    expect ann.delete("/me").status() == 403
    expect ann.call("DELETE", "/me", `{"password":"ann password"}`).status() == 204
  })
}
