// Takes a large plan's history past 32 MB on the built server, which is too slow to simulate.
import exec
import json { Json, RawJson }
import web
import /src/activity { Activity, Signal }
import /src/edits { Change, Edit, Named, NamedActivity }
import ./built_server
import ./rows { Row, long_name }

data History is Json { changes: List<PastChange>, has_more: Bool }
data PastChange is Json { revision: Int, by: Person, at: Moment, change: RawJson, receipt: RawJson }
data Person is Json { name: Text }
data Shown is Json { revision: Int }

fn row() -> Row { Row { device: rows.relay(["out"]), output: "out" } }

// 50 activities that each send from the row's first device to its last eight.
fn activities() -> List<Edit> {
  signals = List.filled_by(8, number => {
    Signal { from: long_name(0), to: long_name(92 + number), format: "vista", arrives_as: none }
  })

  activity = Activity { signals }
  List.filled_by(50, it => Edit.save_activity(NamedActivity { name: "{it}", activity }))
}

// After the first, they unplug the first cable and plug it back in, by turns.
fn change_for(revision: Int) -> Text {
  proposals: List<Edit> = if revision == 1 {
    row().edits() + activities()
  } else if revision % 2 == 0 {
    [:disconnect(Named { name: long_name(0) })]
  } else {
    [row().cable_after(0)]
  }

  json.encode(Change { id: "{revision}", base: revision - 1, edits: proposals })
}

// Sends a revision's change as a client that retries would, and returns the status and the body.
fn post(api: web.Client, plan: Str, route: Str, revision: Int) -> (Int, Text) {
  (change, key) = (change_for(revision), "key-{revision}")
  headers = [("idempotency-key", key[..])]
  request = web.Request { method: "POST", headers, body: :bytes("application/json", change.bytes) }
  :response(reply) = api.send("/plans/{plan}/{route}", request) else panic("there's no reply")
  (reply.status, reply.body.utf8_lossy())
}

fn whole_history(api: web.Client, plan: Str) -> List<PastChange> {
  var all = List<PastChange>()
  loop {
    page = api.get_json<History>("/plans/{plan}/changes?after={all.size}")
    all += page.changes
    if not page.has_more { return all }
  }
}

// `receipts` has the one that each revision got.
fn check_plan(api: web.Client, plan: Str, receipts: [Text]) {
  history = whole_history(api, plan)
  if history.size != 41 { panic("the history lacks a revision") }
  var bytes = 0
  for index, past in reverse history {
    if past.revision != index + 1 or past.by.name != "ann" { panic("an entry is wrong") }
    bytes += change_for(past.revision).size + receipts[index].size
    is_right = if bytes > 32_000_000 {
      past.change.text() == "null" and past.receipt.text() == "null"
    } else {
      past.change.text() == change_for(past.revision) and past.receipt.text() == receipts[index]
    }

    if not is_right { panic("the wrong entries are trimmed") }
  }

  for route in ["preview", "changes"] {
    (status, refusal) = post(api, plan, route, 1)
    if status != 409 or not refusal.contains("already_merged") { panic("it isn't already merged") }
    if post(api, plan, route, 41) != (200, receipts[40]) { panic("the newest receipt is lost") }
  }

  if api.get_json<Shown>("/plans/{plan}").revision != 41 { panic("a repeat was merged") }
}

fn main() {
  var server = built_server.start(), receipts = List<Text>()
  (api, plan) = built_server.new_plan()
  for revision in 1..=41 {
    (status, receipt) = post(api, plan, "changes", revision)
    if status != 200 { panic("a change is refused") }
    receipts.push(receipt)
  }

  check_plan(api, plan, receipts)
  _ = exec.stop(server, :kill, 0s)
  server = built_server.start()
  check_plan(api, plan, receipts)
  _ = exec.stop(server, :term, 10s)
}
