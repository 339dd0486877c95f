// Who may make an account, with a join code and without one.
import json
import tasks
import server/scenarios { anonymous, checkpoint, count_writes_containing, run_command, start, wait }
import ../main { with_server, with_setting }
import ./helpers/requests { join, log_in, new_game, new_player, new_session, work }

const join_code = "sawdust-spring-27"

fn with_join_code(scenario: fn()) { with_setting("JOIN_CODE={join_code}", scenario) }

test "once there's a join code, a newcomer needs it, and nobody else does" with scenarios {
  with_server(() => {
    ann = new_player("ann")
    start(["JOIN_CODE={join_code}"])
    expect work(ann, new_game(new_session("ann")), 1).status() == 200
    expect anonymous().get("/factory").status() == 200

    refused = [join("bob"), join("bob", `"Sawdust-spring-27"`), join("ann")]
    expect refused.all(reply => reply.status() == 403 and reply.body == refused[0].body)
    expect log_in("bob").status() == 401

    expect join("ann", json.quote(join_code)).status() == 409
    joined = join("bob", json.quote(join_code))
    expect joined.status() == 200 and not joined.text_at("token").is_empty()

    start(["JOIN_CODE=sawdust-autumn-27"])
    expect log_in("bob").status() == 200
    expect join("cy", json.quote(join_code)).status() == 403
    form = "name=cy&password=cy+password&code=sawdust-autumn-27"
    expect anonymous().post("/join", form, :form).status() == 200
  })
}

// Near misses, and values that aren't text.
const wrong_codes: List<Text> = [
  `""`,
  `"sawdust-spring-2"`,
  `"sawdust-spring-277"`,
  `" sawdust-spring-27"`,
  `"sawdust-spring-27\n"`,
  `"sawdust-spring-27\u0000"`,
  `["sawdust-spring-27"]`,
  `{}`,
  "null",
  "true",
  "27",
]

test "only the exact code will do" with scenarios {
  with_join_code(() => {
    missing = join("bob")
    for code in wrong_codes {
      refused = join("bob", code)
      expect refused.status() == 403 and refused.body == missing.body
    }

    for body in ["", "\{", "[]"] { expect anonymous().post("/join", body).status() == 403 }
    expect log_in("bob").status() == 401
  })
}

test "without a join code, any code that's sent is ignored" with scenarios {
  with_server(() => {
    for at, code in wrong_codes { expect join("trainee{at}", code).status() == 200 }
  })
}

test "a stranger who joins at the same time as a trainee doesn't get in" with scenarios {
  with_join_code(() => {
    codes: List<Text?> = [none, json.quote(join_code), `"sawdust-autumn-27"`]
    statuses = simulate(only: [], () => tasks.map_index(3, at => join("bob", codes[at]).status()))
    expect statuses == [403, 200, 403]
  })
}

test "the join code is in no reply, log or file" with scenarios {
  with_join_code(() => {
    since = checkpoint()
    start([])
    right = json.quote(join_code)
    replies = [
      join("bob"),
      join("bob", `"sawdust-spring-277"`),
      join("bob", "[{right}]"),
      anonymous().post("/join?code={join_code}", `{}`),
      join("", right),
      join("bob", right),
      join("bob", right),
      anonymous().get("/factory"),
    ]

    expect replies.map(reply => reply.status()) == [403, 403, 403, 403, 400, 200, 409, 200]
    expect not replies.any(reply => reply.contains(join_code))

    wait(1m)
    expect since.was_logged("/join") and since.places_reached(join_code).is_empty()
    expect not since.output().contains(join_code) and count_writes_containing(join_code) == 0
  })
}

test "the server won't start with a join code of under 12 characters" with scenarios {
  // The last has 11 characters, but 13 bytes. A scene can't set a variable to nothing, so
  // test/join_code.stet tries an empty code.
  short = each("sawdust-spr", "sägespäne27")
  with_setting("JOIN_CODE={short}", autostart: false, () => {
    refused = run_command("")
    expect refused.exit_code == 2
    expect refused.stderr.contains("JOIN_CODE: must have at least 12 characters")
    expect not refused.stderr.contains(short)

    start(["JOIN_CODE=sawdust-spri"])
    expect join("bob", `"sawdust-spri"`).status() == 200
  })
}
