// Signing up, logging in and leaving.
import error
import settings
import server/account
import server/http { Anyone, NoLimit, Request, Response, SignedIn }
import server/members
import server/verbs { Verbs }
import ./access { Joining }
import ./state { database, State }

pub fn add_routes(edit router: http.Router<Text>) {
  router.write("POST /logout", log_out)

  // These hash a password, so they get a longer time limit.
  router.with(members.slow, group => {
    group.write("POST /join", join)
    group.write("POST /login", log_in)
    group.write("DELETE /me", leave)
  })

  members.on_removed(edit router, database, State.remove_member)
}

// server/members limits sign-ups and logins itself.
fn join(_: Anyone<NoLimit>, request: Request) -> Response {
  // While there's a code, nobody is signed up unless their own request had it.
  claim before members.sign_up_by_name(signing_up, _) {
    any settings.Given<Joining>.get() returned joining {
      if joining is :by_code(needed) {
        any account.text_if_sent(asked, field) returned sent {
          identical(asked, signing_up)
            and field == "code"
            and sent is some(text)
            and text.bytes == needed.expose().bytes
        }
      }
    }
  }

  // The code is checked first, so that a stranger can't learn which names are taken. One that isn't
  // text is as good as missing.
  code = account.text_if_sent(request, "code") catch _ { none }
  if not access.may_join(settings.Given<Joining>.get(), code) {
    fail error.forbidden("You need the right code to join.", code: "bad_join_code")
  }

  members.sign_up_by_name(request, database)
}

fn log_in(_: Anyone<NoLimit>, request: Request) -> Response {
  members.log_in_by_name(request, database)
}

fn log_out(caller: SignedIn<Text>, request: Request) -> Response {
  members.log_out(request, caller, database)
}

// This always takes the member's password, however lately they logged in.
fn leave(caller: SignedIn<Text>, request: Request) -> Response {
  // One that can't be read is as good as missing.
  password = account.password_if_sent(request) catch _ { none }
  members.delete_account(request, caller, password, database, password_grace: 0s)
}
