// Starts the built server on data that earlier builds saved.
import exec
import io
import json { Json, RawJson }
import web
import ./built_server

// The store's files from the last builds without zones and without a replacement's `ports`, and the
// answers that they gave.
const before_zones = embed "before_zones/"
const before_ports = embed "before_ports/"

data Plans is Json { plans: List<Listed> }
data Listed is Json { id: Text }

fn old_json(files: [(Str, [u8])], wanted: Str) -> Text {
  (_, bytes) = files.first_where(((name, _)) => name == wanted) else panic("it's missing")
  bytes.trim().utf8_lossy()
}

// `check_more` gets Ann's client and the plan's id.
fn check_old_plan<E>(files: [(Str, [u8])], check_more: fn(web.Client, Str) fails E) {
  io.make_folders("data")
  for (name, bytes) in files {
    if name.starts_with("state.") { io.save("data/{name}", bytes) }
  }

  var server = built_server.start()
  api = built_server.as_ann("login")
  plan = api.get_json<Plans>("/plans").plans[0].id
  repeat = api.post_json<RawJson>("/plans/{plan}/changes", old_json(files, "last_change.json"))
  if repeat.text() != old_json(files, "last_receipt.json") {
    panic("a repeat gets another receipt")
  }

  if api.get_json<RawJson>("/plans/{plan}").text() != old_json(files, "plan.json") {
    panic("the plan is shown differently")
  }

  if api.get_json<RawJson>("/plans/{plan}/activities").text() != old_json(files, "traces.json") {
    panic("the plan is traced differently")
  }

  check_more(api, plan)
  _ = exec.stop(server, :term, 10s)
  for name in io.list_names("data") { io.remove("data/{name}") }
}

fn main() {
  check_old_plan(before_zones, (_, _) => {})

  // This plan's last change is a held replacement.
  check_old_plan(before_ports, (api, plan) => {
    history = api.get_json<RawJson>("/plans/{plan}/changes")
    if history.text() != old_json(before_ports, "history.json") { panic("the history differs") }
    choice = `{"id":"accept","base":3,"accept":[1]}`
    accepted = api.post_json<RawJson>("/plans/{plan}/changes", choice)
    if accepted.text() != old_json(before_ports, "accepted.json") {
      panic("accepting the replacement places the cables differently")
    }
  })
}
