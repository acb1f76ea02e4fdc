// The routes that trace a plan's saved activities.
import error
import json { Json }
import server/http { Request, SignedIn }
import server/verbs { Verbs }
import ./search { Network }
import ./state { database, State }
import ./trace { Trace }
import ./wiring { Name }
import ./working

pub fn add_routes(edit router: http.Router<Text>) {
  router.read("GET /plans/:plan_id/activities", trace_all)
  router.read("GET /plans/:plan_id/activities/:name*", trace_one)
  router.read("POST /plans/:plan_id/together", trace_together)
}

pub data AllTraces is Json { revision: Int, activities: Map<Name, Trace> }

fn trace_all(caller: SignedIn<Text>, request: Request, plan_id: Str) -> AllTraces {
  database.read(request, state => all_traces(state, caller, plan_id))
}

pub fn all_traces(state: State, caller: SignedIn<Text>, plan_id: Str) -> AllTraces {
  claim if succeeds {
    every name, found in result.activities {
      trace.is_true_of(state.plan(state.reader(caller, plan_id)), name, found)
    }
  }

  plan = state.plan(state.reader(caller, plan_id))
  AllTraces { revision: plan.revision, activities: trace.trace_plan(plan) }
}

pub data OneTrace is Json { revision: Int, trace: Trace }

fn trace_one(
  caller: SignedIn<Text>,
  request: Request,
  plan_id: Str,
  name: http.WithSlashes,
) -> OneTrace {
  database.read(request, state => one_trace(state, caller, plan_id, name.text))
}

pub fn one_trace(state: State, caller: SignedIn<Text>, plan_id: Str, name: Str) -> OneTrace {
  claim if succeeds {
    Name.of(name) is some(valid)
      and trace.is_true_of(state.plan(state.reader(caller, plan_id)), valid, result.trace)
  }

  plan = state.plan(state.reader(caller, plan_id))
  wanted = error.found(plan.activities.get(error.found(Name.of(name))))
  OneTrace { revision: plan.revision, trace: trace.trace_activity(Network(plan.wiring), wanted) }
}

pub type Names = List<Name>
  where 1 <= it.size <= 50 and Set.of(it).size == it.size, "must have 1 to 50 different names"

data Together is Json { activities: Names }

fn trace_together(
  caller: SignedIn<Text>,
  request: Request,
  plan_id: Str,
  asked: Together,
) -> OneTrace {
  database.read(request, state => joint_trace(state, caller, plan_id, asked.activities))
}

pub fn joint_trace(state: State, caller: SignedIn<Text>, plan_id: Str, names: Names) -> OneTrace {
  claim if succeeds and result.trace is :working(setup) {
    every name in names {
      state.plan(state.reader(caller, plan_id)).activities.get(name) is some(wanted)
        and working.all_work(state.plan(state.reader(caller, plan_id)).wiring, [wanted], setup)
    }
  }

  plan = state.plan(state.reader(caller, plan_id))
  all = names.map(name => error.found(plan.activities.get(name)))
  OneTrace { revision: plan.revision, trace: trace.trace_together(Network(plan.wiring), all) }
}
