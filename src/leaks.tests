// Plays a scene with a secret and without it, and compares all that outsiders are sent.
import settings
import server/http
import server/members
import server/saved_state
import server/scenarios { anonymous }
import server/two_worlds
import ./accounts
import ./activity_routes
import ./change_routes
import ./clients { let_in, new_theater, send, sign_up }
import ./plan_routes
import ./samples
import ./state { database }

// two_worlds tries every word in every input of a read, and a preview has more than it can hold.
// So this server has all the routes but that one, which main.tests and scenes/previews.tests cover.
fn add_routes(edit router: http.Router<Text>) {
  accounts.add_routes(edit router)
  plan_routes.add_routes(edit router)
  change_routes.add_routes(edit router)
  activity_routes.add_routes(edit router)
}

fn main() {
  join_code = accounts.JoinCode.from_settings()
  with settings.Given = settings.give(join_code), saved_state.Store = database.open() {
    http.serve(
      "127.0.0.1",
      8090,
      http.Config {},
      request => members.identify_caller(request, database.members()),
      http.coded_errors,
      add_routes,
      store: database.upkeep(),
    )
  }
}

fn with_server(scenario: fn()) { scenarios.run(main, scenario) }

test "neither a stranger nor a former installer can tell that a plan has changed" with scenarios {
  set_time_limit(5m)
  run_as_written()  // Other scenes try these routes with damaged input.
  two_worlds.run(with_server, worlds => {
    (ann, bo, cy) = (sign_up("ann"), sign_up("bo"), sign_up("cy"))
    (plan, _) = (new_theater(ann), new_theater(cy))
    expect ann.delete(let_in(ann, plan, "bo")).status() == 204
    rewiring = [samples.disconnect("long"), samples.save_activity("matinee", samples.movie())]
    _ = worlds.secretly(
      owner: ann,
      outsiders: [bo, cy, anonymous()],
      () => send(ann, plan, "secret", 1, rewiring),
    )

    // A refusal for an unknown base or a used id would give the change away.
    for outsider in [bo, cy] { _ = send(outsider, plan, "secret", 2, []) }
  })
}

test "a stranger can't tell that a plan exists" with scenarios {
  set_time_limit(5m)
  run_as_written()  // Other scenes try these routes with damaged input.
  two_worlds.run(with_server, worlds => {
    (ann, bo) = (sign_up("ann"), sign_up("bo"))
    _ = new_theater(bo)
    _ = worlds.secretly(
      owner: ann,
      outsiders: [bo, anonymous()],
      () => ann.post("/plans", `{"title":"Vault"}`),
    )
  })
}
