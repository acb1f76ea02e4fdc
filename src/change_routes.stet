// The routes that change a plan, and show its history.
import server/http { Request, Response, SignedIn }
import server/verbs { Verbs }
import ./edits { Change }
import ./state { database }

pub fn add_routes(edit router: http.Router<Text>) {
  // A day's work in a basement arrives as one change.
  router.with(http.Options { max_body: 1_000_000 }, group => {
    group.write("POST /plans/:plan_id/changes", submit)
  })
}

fn submit(caller: SignedIn<Text>, request: Request, plan_id: Str, change: Change) -> Response {
  database.write(request, caller, (state, tx) => {
    http.json(200, state.submit(tx, state.writer(tx, plan_id), change))
  })
}
