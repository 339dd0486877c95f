// Sets and removes JOIN_CODE in the built server's real environment, where an empty variable is
// easily taken for one that isn't set.
import exec
import io
import json
import settings
import web
import ./built { start }

fn status_of(api: web.Client, path: Url, name: Str, code: Text? = none) -> Int {
  var fields = json.object().put("name", name).put("password", "a long password")
  if code is some(sent) { fields = fields.put("code", sent) }
  built.status_of_post(api, path, fields.finish())
}

fn main() {
  program = settings.program("PROGRAM") else panic("PROGRAM isn't set")
  empty = exec.Start {
    settings: [exec.EnvVar { name: "JOIN_CODE", value: "" }],
    overrides: exec.any_environment(),
  }

  if exec.run(program, empty, timeout: 30s).status is not :exited(2) {
    panic("an empty code was taken")
  }

  if io.list_names(".").has("data") { panic("the data was opened before the code was checked") }

  api = built.anonymous()
  var server = start([exec.EnvVar { name: "JOIN_CODE", value: "sawdust-spri" }])
  if status_of(api, "/join", "ann") != 403 { panic("a stranger wasn't refused") }
  if status_of(api, "/join", "ann", "sawdust-spri") != 200 { panic("the code didn't work") }

  _ = exec.stop(server, :term, 10s)
  server = start()
  if status_of(api, "/login", "ann") != 200 { panic("removing the code shut a member out") }
  if status_of(api, "/join", "bob") != 200 { panic("a code is still needed") }
  _ = exec.stop(server, :term, 10s)
}
