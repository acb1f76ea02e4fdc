// Starts the built server on data that was saved before there were zones.
import exec
import io
import json { Json, RawJson }
import ./built_server

// The store's files from the last build without zones, and the answers that it gave.
const before_zones = embed "before_zones/"

data Plans is Json { plans: List<Listed> }
data Listed is Json { id: Text }

fn old_json(wanted: Str) -> Text {
  (_, bytes) = before_zones.first_where(((name, _)) => name == wanted) else panic("it's missing")
  bytes.trim().utf8_lossy()
}

fn main() {
  io.make_folders("data")
  for (name, bytes) in before_zones {
    if name.starts_with("state.") { io.save("data/{name}", bytes) }
  }

  var server = built_server.start()
  api = built_server.as_ann("login")
  plan = api.get_json<Plans>("/plans").plans[0].id
  repeat = api.post_json<RawJson>("/plans/{plan}/changes", old_json("last_change.json"))
  if repeat.text() != old_json("last_receipt.json") { panic("a repeat gets another receipt") }
  if api.get_json<RawJson>("/plans/{plan}").text() != old_json("plan.json") {
    panic("the plan is shown differently")
  }

  if api.get_json<RawJson>("/plans/{plan}/activities").text() != old_json("traces.json") {
    panic("the plan is traced differently")
  }

  _ = exec.stop(server, :term, 10s)
}
