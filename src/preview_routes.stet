// The route that previews a change. It's a `read`, so the compiler checks that it saves nothing.
import error
import server/http { Request, Response, SignedIn }
import server/saved_state { Tx }
import server/verbs { Verbs }
import ./change_routes { max_change_bytes }
import ./edits { Change }
import ./state { database, State }

pub fn add_routes(edit router: http.Router<Text>) {
  router.with(http.Options { max_body: max_change_bytes }, group => {
    group.read("POST /plans/:plan_id/preview", preview)
  })
}

fn preview(caller: SignedIn<Text>, request: Request, plan_id: Str, take sent: Change) -> Response {
  change = sent.without_empty_ports()
  http.json(200, database.read(request, state => previewed(state, caller, plan_id, change)))
}

pub fn previewed(state: State, caller: SignedIn<Text>, plan_id: Str, change: Change) -> Text {
  state.preview(state.reader(caller, plan_id), change)
}

type Answer = receipt(Text) | refused(error.Error)

// Whatever is stored, a preview gets the receipt or the refusal that sending would. Nothing calls
// this.
pub fn preview_gets_what_sending_gets(
  edit state: State,
  caller: SignedIn<Text>,
  tx: Tx,
  plan_id: Str,
  change: Change,
) -> ProofOnly<Bool> fails nothing {
  require tx.user_id == caller.id
  claim result

  shown = Answer.receipt(previewed(state, caller, plan_id, change)) catch refusal {
    :refused(refusal)
  }

  given = Answer.receipt(state.submit(tx, state.writer(tx, plan_id), change)) catch refusal {
    :refused(refusal)
  }

  proof_only(identical(shown, given))
}
