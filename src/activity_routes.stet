// The routes that trace a plan's saved activities.
import error
import json { Json }
import server/http { Request, SignedIn }
import server/verbs { Verbs }
import ./search { Network }
import ./state { database }
import ./trace { Trace }
import ./wiring { Name }

pub fn add_routes(edit router: http.Router<Text>) {
  router.read("GET /plans/:plan_id/activities", trace_all)
  router.read("GET /plans/:plan_id/activities/:name*", trace_one)
}

data AllTraces is Json { revision: Int, activities: Map<Name, Trace> }

fn trace_all(caller: SignedIn<Text>, request: Request, plan_id: Str) -> AllTraces {
  database.read(request, state => {
    plan = state.plan(state.reader(caller, plan_id))
    AllTraces { revision: plan.revision, activities: trace.trace_plan(plan) }
  })
}

data OneTrace is Json { revision: Int, trace: Trace }

fn trace_one(
  caller: SignedIn<Text>,
  request: Request,
  plan_id: Str,
  name: http.WithSlashes,
) -> OneTrace {
  database.read(request, state => {
    plan = state.plan(state.reader(caller, plan_id))
    wanted = error.found(plan.activities.get(error.found(Name.of(name.text))))
    OneTrace { revision: plan.revision, trace: trace.trace_activity(Network(plan.wiring), wanted) }
  })
}
