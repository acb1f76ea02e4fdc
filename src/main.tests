// These tests run the real server on a simulated network, disk and clock.
import json
import tasks
import server/access_test { Customer }
import server/request_search
import server/scenarios { Reply, TestClient, anonymous, as_user, day, kill, start, wait }
import ./edits { Change, Edit }
import ./samples { connect }

fn with_server(scenario: fn()) { scenarios.run(main, scenario) }

fn sign_up(name: Str) -> TestClient {
  as_user(name).with_login(anonymous().post("/join", "name={name}&password={name}+password", :form))
}

fn log_in(name: Str) -> TestClient {
  as_user(name)
    .with_login(anonymous().post("/login", "name={name}&password={name}+password", :form))
}

fn send(client: TestClient, plan: Str, id: Str, base: Size, proposals: [Edit]) -> Reply {
  client.post("{plan}/changes", json.encode(Change { id, base, edits: copy proposals }))
}

// Makes a plan whose revision 1 is the sample theater, and returns its path.
fn new_theater(owner: TestClient) -> Text {
  title = json.object().put("title", "{owner.name}'s den").finish()
  plan = "/plans/{owner.post("/plans", title).text_at("id")}"
  expect send(owner, plan, "first", 0, samples.theater_edits()).int_at("revision") == 1
  plan
}

test "a change is merged, and its receipt says what became of each edit" with scenarios {
  with_server(() => {
    ann = sign_up("ann")
    plan = new_theater(ann)
    reply = ann.post(
      "{plan}/changes",
      `
        {"id": "monday", "base": 1, "edits": [
          {"op": "disconnect", "name": "long"},
          {"op": "connect", "name": "games", "cable": {"carries": ["vista"],
            "from": {"device": "console", "port": "out"}, "to": {"device": "amp", "port": "in1"}}}]}
        `,
    )
    expect reply.text_at("edits.0.result") == "applied"
    expect reply.json_at("edits.1")
      == `{"result":"held","alternative":1,"reason":{"kind":"port_taken","cables":["short"]}}`

    kill()
    start([])
    shown = ann.get(plan)
    expect shown.int_at("revision") == 2 and shown.text_at("cables.short.to.port") == "in1"
    expect shown.text_at("alternatives.0.proposal.name") == "games"
  })
}

test "a change that's sent again a month later gets its first receipt" with scenarios {
  with_server(() => {
    ann = sign_up("ann")
    plan = new_theater(ann)
    rival = [connect("games", "console.out", "amp.in1")]
    first = send(ann, plan, "monday", 1, rival)
    scenarios.move_clock(day * 30)
    later = log_in("ann")
    expect send(later, plan, "monday", 1, rival).body == first.body
    expect send(later, plan, "monday", 1, []).text_at("error") == "id_reused"
    expect later.get(plan).int_at("revision") == 2
  })
}

fn claim_port(client: TestClient, plan: Str, number: Int) -> Reply {
  send(client, plan, "{number}", 1, [connect("cable {number}", "console.out", "amp.in2")])
}

// This runs many times, with other orders of the requests, and a crash, a power loss, a full disk
// or a failed sync at each write in turn.
test "whatever fails, one of three racing cables gets the port, and each other is kept once"
    with scenarios {
  with_server(() => {
    ann = sign_up("ann")
    plan = new_theater(ann)
    replies = simulate(() => tasks.map_index(3, number => claim_port(ann, plan, number)))
    saved = ann.get(plan)
    retries = tasks.map_index(3, number => claim_port(ann, plan, number))
    for number, reply in replies {
      if reply.end is :status(200) {
        expect saved.contains("cable {number}") and retries[number].body == reply.body
      }
    }

    expect retries.count(reply => reply.text_at("edits.0.result") == "applied") == 1
    shown = ann.get(plan)
    expect shown.int_at("revision") == 4 and shown.int_at("alternatives.size") == 2
  })
}

test "someone can own 20 plans, which outlast a crash" with scenarios {
  with_server(() => {
    ann = sign_up("ann")
    for _ in 0..20 { expect ann.post("/plans", `{"title":"Den"}`).status() == 201 }
    kill()
    start([])
    expect ann.post("/plans", `{"title":"Den"}`).text_at("error") == "too_many_plans"
  })
}

test "an old session needs the password to delete the account" with scenarios {
  with_server(() => {
    ann = sign_up("ann")
    wait(day)
    expect ann.delete("/me").status() == 403
    expect ann.call("DELETE", "/me", `{"password":"ann password"}`).status() == 204
  })
}

// The next two tests find each route by themselves, starting from this household.
fn set_up_customer(name: Str) -> Customer {
  (owner, spare) = (sign_up(name), log_in(name))
  _ = new_theater(owner)
  Customer { people: [owner], leavers: [(spare, spare.new_request("POST", "/logout", ""))] }
}

test "each route keeps households apart" with scenarios {
  set_time_limit(5m)
  access_test.run(with_server, set_up_customer)
}

test "no sequence of requests breaks a rule" (seed: request_search.Seed) with scenarios {
  request_search.run(with_server, seed, set_up_customer)
}
