// The routes that change a plan and show its history.
import json { Json, RawJson }
import server/http { Request, Response, SignedIn }
import server/rules
import server/verbs { Verbs }
import ./accounts { Person }
import ./edits { Change }
import ./state { database }

// A day's work in a basement arrives as one change.
pub const max_change_bytes = 1_000_000

pub fn add_routes(edit router: http.Router<Text>) {
  router.read("GET /plans/:plan_id/changes", list)
  router.with(http.Options { max_body: max_change_bytes }, group => {
    group.write("POST /plans/:plan_id/changes", submit)
  })
}

// A change's own id settles what a repeat gets, so the library mustn't keep or replay the reply.
fn submit(caller: SignedIn<Text>, request: Request, plan_id: Str, take sent: Change) -> Response {
  change = sent.without_empty_ports()
  database.write(request, rules.caller(caller).ignore_idempotency_key(), (state, tx) => {
    http.json(200, state.submit(tx, state.writer(tx, plan_id), change))
  })
}

data Since is http.Query { after: Size = 0 }
data PastChange is Json { revision: Int, by: Person, at: Moment, change: RawJson, receipt: RawJson }
data History is Json { changes: List<PastChange>, has_more: Bool }

fn list(caller: SignedIn<Text>, request: Request, plan_id: Str, since: Since) -> History {
  everyone = database.members()
  database.read(request, state => {
    page = state.history_after(state.reader(caller, plan_id), since.after)
    changes = page.items.map(((revision, entry)) => PastChange {
      revision,
      by: accounts.person(everyone, entry.author),
      at: entry.at,
      change: saved_json(entry.change),
      receipt: saved_json(entry.receipt),
    })

    History { changes, has_more: page.next is not none }
  })
}

// What has been trimmed is shown as null.
fn saved_json(text: Str?) -> RawJson {
  RawJson.read_json(text else "null") else panic("submit saved it as JSON")
}
