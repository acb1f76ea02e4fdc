// Scenes of who works on a plan.
import json
import server/scenarios { kill, start, wait }
import /src/clients { let_in, new_theater, send, sign_up, with_server, with_stereo }

test "an installer works on a plan from when they're let in until they're removed" with scenarios {
  with_server(() => {
    (ann, bo) = (sign_up("ann"), sign_up("bo"))
    plan = new_theater(ann)
    expect bo.get(plan).status() == 404 and send(bo, plan, "early", 1, []).status() == 404
    expect ann.post("{plan}/installers", `{"name":"cy"}`).text_at("error") == "no_such_member"

    bos_place = let_in(ann, plan, "bo")
    expect "/plans/{bo.get("/plans").text_at("plans.0.id")}" == plan
    expect bo.get(plan).text_at("installers.0.name") == "bo"
    expect bo.delete(plan).status() == 403
    keyed = bo.with_header("idempotency-key", "key")
    expect send(keyed, plan, "ann's first", 1, []).int_at("revision") == 2  // Ann used this id too.

    expect ann.delete(bos_place).status() == 204
    expect bo.get(plan).status() == 404 and bo.get("/plans").int_at("plans.size") == 0
    expect not send(keyed, plan, "ann's first", 1, []).contains("revision")
    expect ann.delete(plan).status() == 204 and ann.get(plan).status() == 404
  })
}

test "an installer can leave and log out, but can't remove another" with scenarios {
  with_stereo((ann, bob, plan) => {
    cy = sign_up("cy")
    cys_place = let_in(ann, plan, "cy")
    refusal = bob.delete(cys_place)
    expect refusal.status() == 403 and refusal.text_at("error") == "not_owner"
    herself = ann.post("{plan}/installers", `{"name":"ann"}`)
    expect herself.status() == 409 and herself.text_at("error") == "is_owner"

    expect cy.delete(cys_place).status() == 204 and cy.get(plan).status() == 404
    expect ann.delete(cys_place).status() == 404
    expect bob.post("/logout", "").status() == 204 and bob.get(plan).status() == 401
  })
}

test "someone can own 20 plans, which outlast a crash" with scenarios {
  with_server(() => {
    ann = sign_up("ann")
    for _ in 0..20 { expect ann.post("/plans", `{"title":"Den"}`).status() == 201 }
    kill()
    start([])
    expect ann.post("/plans", `{"title":"Den"}`).text_at("error") == "too_many_plans"
  })
}

test "a plan can have 50 installers" with scenarios {
  with_server(() => {
    ann = sign_up("ann")
    plan = new_theater(ann)
    for number in 1..=51 {
      wait(10m)  // Joining has a rate limit.
      name = json.object().put("name", sign_up("fitter{number}").name).finish()
      expect ann.post("{plan}/installers", name).status() == if number <= 50 { 200 } else { 409 }
    }

    expect ann.get(plan).int_at("installers.size") == 50
  })
}

test "a receipt isn't sent again once its plan has gone with its owner's account" with scenarios {
  with_server(() => {
    (ann, bo) = (sign_up("ann"), sign_up("bo"))
    plan = new_theater(ann)
    _ = let_in(ann, plan, "bo")
    keyed = bo.with_header("idempotency-key", "key")
    expect send(keyed, plan, "monday", 1, []).contains("revision")
    expect ann.delete("/me").status() == 204
    expect scenarios.becomes_true(1m, () => bo.get(plan).status() == 404)
    expect not send(keyed, plan, "monday", 1, []).contains("revision")
  })
}
