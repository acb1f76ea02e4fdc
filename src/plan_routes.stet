// The routes that make, list, show and delete plans.
import format
import json { Json }
import server/http { Created, Reply, Request, Response, SignedIn }
import server/verbs { Verbs }
import ./receipt { Contents }
import ./state { database, Title }

pub fn add_routes(edit router: http.Router<Text>) {
  router.write("POST /plans", create)
  router.read("GET /plans/:plan_id", show)
}

data NewPlan is Json { title: Title }
data Listed is Json { id: Text, title: Text }

fn create(caller: SignedIn<Text>, request: Request, new: NewPlan) -> Response {
  database.write(request, caller, (state, tx) => {
    Created(Listed { id: state.add_plan(edit tx, new.title), title: new.title }).respond()
  })
}

data ShownPlan is Json { title: Text, contents: format.Flat<Contents> }

fn show(caller: SignedIn<Text>, request: Request, plan_id: Str) -> ShownPlan {
  database.read(request, state => {
    viewer = state.reader(caller, plan_id)
    ShownPlan {
      title: viewer.team.title,
      contents: format.Flat(receipt.contents_of(state.plan(viewer))),
    }
  })
}
