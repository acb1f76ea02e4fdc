// The routes that make, list, show and delete plans.
import json { Json }
import server/http { Created, Reply, Request, Response, SignedIn }
import server/verbs { Verbs }
import ./state { database, Title }

pub fn add_routes(edit router: http.Router<Text>) { router.write("POST /plans", create) }

data NewPlan is Json { title: Title }
data Listed is Json { id: Text, title: Text }

fn create(caller: SignedIn<Text>, request: Request, new: NewPlan) -> Response {
  database.write(request, caller, (state, tx) => {
    Created(Listed { id: state.add_plan(edit tx, new.title), title: new.title }).respond()
  })
}
