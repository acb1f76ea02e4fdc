// What the scripts in this folder share.
import exec
import json { Json }
import settings
import web

data Login is Json { name: Text, password: Text }
data Joined is Json { token: Text }
data Created is Json { id: Text }

// Starts the server, and waits until it says that it's ready.
pub fn start() -> exec.Child {
  program = settings.program("PROGRAM") else panic("PROGRAM isn't set")
  options = exec.Start { output: :pipe, error: :inherit, overrides: exec.any_environment() }
  :started(server) = exec.start(program, options) else panic("the server didn't start")
  if Exec.stream(server, :output)?.next() is none { panic("the server didn't start") }
  server
}

// Joins or logs in under this name, and returns that member's client.
pub fn as_member(name: Str, route: Str) -> web.Client {
  url = settings.url("URL") else panic("URL isn't set")
  var api = web.Client { site: web.site(url) }
  login = Login { name, password: "a long password" }
  token = api.post_json<Joined>("/{route}", json.encode(login)).token
  api.auth = web.bearer_from_secret(copy token, url)
  api
}

// Joins as Ann, and returns her client and the id of a new plan.
pub fn new_plan() -> (web.Client, Text) {
  api = as_member("ann", "join")
  plan = api.post_json<Created>("/plans", `{"title":"Basement"}`).id
  (api, plan)
}
