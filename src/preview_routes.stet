// The route that previews a change. It's a `read`, so the compiler checks that it saves nothing.
import server/http { Request, SignedIn }
import server/verbs { Verbs }
import ./change_routes { max_change_bytes }
import ./edits { Change }
import ./receipt { Receipt }
import ./state { database, State }

pub fn add_routes(edit router: http.Router<Text>) {
  router.with(http.Options { max_body: max_change_bytes }, group => {
    group.read("POST /plans/:plan_id/preview", preview)
  })
}

fn preview(caller: SignedIn<Text>, request: Request, plan_id: Str, change: Change) -> Receipt {
  database.read(request, state => previewed(state, caller, plan_id, change))
}

// The receipt that a new change would get now.
pub fn previewed(state: State, caller: SignedIn<Text>, plan_id: Str, change: Change) -> Receipt {
  claim if succeeds {
    identical(result, receipt.work_out(state.plan(state.reader(caller, plan_id)), change).1)
  }

  receipt.work_out(state.plan(state.reader(caller, plan_id)), change).1
}
