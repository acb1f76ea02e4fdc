// The routes that make, list, show and delete plans, and choose their installers.
import format
import json { Json }
import server/http { Created, Reply, Request, Response, SignedIn }
import server/members { Members }
import server/verbs { Verbs }
import ./accounts { Person }
import ./receipt { Contents }
import ./state { database, State, Title }

pub fn add_routes(edit router: http.Router<Text>) {
  router.write("POST /plans", create)
  router.read("GET /plans", list)
  router.read("GET /plans/:plan_id", show)
  router.write("DELETE /plans/:plan_id", delete)
  router.write("POST /plans/:plan_id/installers", add_installer)
  router.write("DELETE /plans/:plan_id/installers/:user_id", remove_installer)
}

data NewPlan is Json { title: Title }
data Listed is Json { id: Text, title: Text }

fn create(caller: SignedIn<Text>, request: Request, new: NewPlan) -> Response {
  database.write(request, caller, (state, tx) => {
    Created(Listed { id: state.add_plan(edit tx, new.title), title: new.title }).respond()
  })
}

data WantedPage is http.Query { cursor: Text = "" }
data ListedPlans is Json { plans: List<Listed>, next: Text? }

fn list(caller: SignedIn<Text>, request: Request, wanted: WantedPage) -> ListedPlans {
  database.read(request, state => {
    page = state.teams_of(caller, wanted.cursor)
    ListedPlans {
      plans: page.items.map(((id, team)) => Listed { id, title: team.title }),
      next: page.next,
    }
  })
}

pub data ShownPlan is Json {
  title: Text,
  owner: Person,
  installers: List<Person>,
  contents: format.Flat<Contents>,
}

fn show(caller: SignedIn<Text>, request: Request, plan_id: Str) -> ShownPlan {
  everyone = database.members()
  database.read(request, state => shown_plan(state, everyone, caller, plan_id))
}

pub fn shown_plan(
  state: State,
  everyone: Members,
  caller: SignedIn<Text>,
  plan_id: Str,
) -> ShownPlan {
  viewer = state.reader(caller, plan_id)
  ShownPlan {
    title: viewer.team.title,
    owner: accounts.person(everyone, viewer.team.owner),
    installers: viewer.team.installers.map(id => accounts.person(everyone, id)),
    contents: format.Flat(receipt.contents_of(state.plan(viewer))),
  }
}

fn delete(caller: SignedIn<Text>, request: Request, plan_id: Str) -> Response {
  database.write(request, caller, (state, tx) => {
    state.delete_plan(edit tx, state.writer(tx, plan_id))
    http.empty(204)
  })
}

data NewInstaller is Json { name: Text }

fn add_installer(
  caller: SignedIn<Text>,
  request: Request,
  plan_id: Str,
  new: NewInstaller,
) -> Response {
  database.write(request, caller, (state, tx) => {
    member = state.add_installer(tx, state.writer(tx, plan_id), new.name)
    http.json_of(200, Person { id: member.id, name: member.name })
  })
}

fn remove_installer(
  caller: SignedIn<Text>,
  request: Request,
  plan_id: Str,
  user_id: Str,
) -> Response {
  database.write(request, caller, (state, tx) => {
    state.remove_installer(edit tx, state.writer(tx, plan_id), user_id)
    http.empty(204)
  })
}
