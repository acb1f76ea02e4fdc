// Starts the built server on data that earlier builds saved.
import exec
import io
import json { Json, RawJson }
import web
import /src/edits { Change, Edit, Outcome }
import ./built_server

// The store's files from the last builds without zones, without a replacement's `ports` and without
// a record of where cables used to be, and the answers that they gave.
const before_zones = embed "before_zones/"
const before_ports = embed "before_ports/"
const before_seen_cables = embed "before_seen_cables/"

data Plans is Json { plans: List<Listed> }
data Listed is Json { id: Text }
data Receipt is Json { edits: List<Outcome> }

fn old_json(files: [(Str, [u8])], wanted: Str) -> Text {
  (_, bytes) = files.first_where(((name, _)) => name == wanted) else panic("it's missing")
  bytes.trim().utf8_lossy()
}

// `author` sent last_change.json. `check_more` gets Ann's client and the plan's id.
fn check_old_plan<E>(files: [(Str, [u8])], author: Str, check_more: fn(web.Client, Str) fails E) {
  io.make_folders("data")
  for (name, bytes) in files {
    if name.starts_with("state.") { io.save("data/{name}", bytes) }
  }

  var server = built_server.start()
  api = built_server.as_member("ann", "login")
  plan = api.get_json<Plans>("/plans").plans[0].id
  repeat = built_server.as_member(author, "login").post_json<RawJson>(
    "/plans/{plan}/changes",
    old_json(files, "last_change.json"),
  )
  if repeat.text() != old_json(files, "last_receipt.json") {
    panic("a repeat gets another receipt")
  }

  if api.get_json<RawJson>("/plans/{plan}").text() != old_json(files, "plan.json") {
    panic("the plan is shown differently")
  }

  if api.get_json<RawJson>("/plans/{plan}/activities").text() != old_json(files, "traces.json") {
    panic("the plan is traced differently")
  }

  check_more(api, plan)
  _ = exec.stop(server, :term, 10s)
  for name in io.list_names("data") { io.remove("data/{name}") }
}

// Checks the plan's history, and the receipt that a choice of alternatives gets from this route.
fn check_acceptance(files: [(Str, [u8])], api: web.Client, plan: Str, route: Str, choice: Str) {
  history = api.get_json<RawJson>("/plans/{plan}/changes")
  if history.text() != old_json(files, "history.json") { panic("the history differs") }

  accepted = api.post_json<RawJson>("/plans/{plan}/{route}", choice)
  if accepted.text() != old_json(files, "accepted.json") {
    panic("the acceptance places the cables differently")
  }
}

// Sends the receiver that `before_seen_cables` has as an alternative, with every port listed.
fn send_receiver(api: web.Client, plan: Str, id: Str, base: Size) -> Outcome {
  replacement = `
    {"op": "replace_device", "name": "avr",
     "device": {"inputs": {"CD": "rca", "PHONO": "rca", "AUX": "rca", "OPT": "optical"},
                "outputs": {"R": "spk", "L": "spk"}, "passes": ["stereo"]},
     "ports": {"inputs": {"phono": "PHONO", "cd": "CD"}, "outputs": {"fl": "L", "fr": "R"}}}
    `
  change = Change { id, base, edits: [json.decode<Edit>(replacement)] }
  api.post_json<Receipt>("/plans/{plan}/changes", json.encode(change)).edits[0]
}

fn main() {
  check_old_plan(before_zones, "ann", (_, _) => {})

  // This plan's last change is a held replacement.
  check_old_plan(before_ports, "ann", (api, plan) => {
    check_acceptance(before_ports, api, plan, "changes", `{"id":"accept","base":3,"accept":[1]}`)
  })

  // In this one, Ann has accepted Bob's receiver, which displaced hers.
  check_old_plan(before_seen_cables, "bob", (api, plan) => {
    choice = `{"id":"accept","base":4,"accept":[2]}`
    check_acceptance(before_seen_cables, api, plan, "preview", choice)

    :applied(applied) = send_receiver(api, plan, "back", 4) else panic("the receiver isn't put in")
    ports = applied.moved.map((_, it) => "{it.from.port}>{it.to.port}").join(" ")
    if ports != "out>PHONO out>CD L>in R>in" { panic("a cable is misplaced") }

    // The plan knows how it was wired from the revision that this build found it at.
    if send_receiver(api, plan, "again", 4) is not :unchanged { panic("the same ports differ") }
    if send_receiver(api, plan, "old", 1) is not :held(_) { panic("an old base is guessed at") }
  })
}
