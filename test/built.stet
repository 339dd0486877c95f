// Starts and calls the built server, for the scripts in this folder.
import exec
import json { Json }
import settings
import web

// Starts the server, and waits until it says that it's ready.
pub fn start(variables: List<exec.EnvVar> = []) -> exec.Child {
  program = settings.program("PROGRAM") else panic("PROGRAM isn't set")
  options = exec.Start {
    output: :pipe,
    error: :inherit,
    settings: variables,
    overrides: exec.any_environment(),
  }

  :started(server) = exec.start(program, options) else panic("the server didn't start")
  if Exec.stream(server, :output)?.next() is none { panic("the server didn't start") }
  server
}

pub fn kill_and_restart(take server: exec.Child) -> exec.Child {
  _ = exec.stop(server, :kill, 0s)
  start()
}

fn url() -> Url { settings.url("URL") else panic("URL isn't set") }

pub fn anonymous() -> web.Client { web.Client { site: web.site(url()) } }

data Session is Json { token: Text }

// A client for Ann, who gets in by `route`, which is /join or /login.
pub fn sign_in(route: Url) -> web.Client {
  var api = anonymous()
  session = api.post_json<Session>(route, `{"name":"ann","password":"a long password"}`)
  api.auth = web.bearer_from_secret(copy session.token, url())
  api
}

fn json_request(method: Str, body: Str) -> web.Request {
  web.Request { method, body: :bytes("application/json", body) }
}

pub fn put(api: web.Client, path: Url, body: Str) {
  _ = api.request(path, json_request("PUT", body))
}

// For a request that may be refused.
pub fn status_of_post(api: web.Client, path: Url, body: Str) -> Int {
  :response(reply) =
    api.send(path, json_request("POST", body)) else panic("the server didn't reply")
  reply.status
}

pub fn buy(api: web.Client, id: Str, machine: Str, hood: Str) {
  order = json.object().put("machine", machine).put("hood", hood).finish()
  _ = api.request("/games/{id}/hoods", json_request("POST", order))
}

// Works a shift, and returns the game as JSON. With no samplers, it leaves that field out.
pub fn work(api: web.Client, id: Str, day: Int, samplers: List<Text> = []) -> List<u8> {
  var shift = json.object().put("day", day)
  if not samplers.is_empty() { shift = shift.put("samplers", samplers) }
  api.request("/games/{id}/shifts", json_request("POST", shift.finish())).body
}
