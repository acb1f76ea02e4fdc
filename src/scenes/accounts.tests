// Scenes of joining, logging in and leaving.
import server/scenarios { Reply, anonymous, day, start, wait }
import /src/clients { log_in, sign_up, with_server }
import /src/main

test "an old session needs the password to delete the account" with scenarios {
  with_server(() => {
    ann = sign_up("ann")
    wait(day)
    expect ann.delete("/me").status() == 403
    expect ann.call("DELETE", "/me", `{"password":"ann password"}`).status() == 204
  })
}

// `rest` is any further members of the body.
fn join(name: Str, rest: Str) -> Reply {
  anonymous().post("/join", "\{\"name\":\"{name}\",\"password\":\"{name} password\"{rest}\}")
}

test "once there's a code, joining needs it, and logging in doesn't" with scenarios {
  with_server(() => {
    expect join("ann", `,"code":"none is needed"`).status() == 200
    start(["JOIN_CODE=open the basement"])
    for wrong in [
      "",
      `,"code":"Open the basement"`,
      `,"code":"open the basement "`,
      `,"code":"open"`,
      `,"code":""`,
      `,"code":null`,
      `,"code":7`,
      `,"code":"open the basement\u0000"`,
    ] {
      (free, taken) = (join("cat", wrong), join("ann", wrong))
      expect free.status() == 403 and taken.status() == 403 and free.body == taken.body
    }

    right = `,"code":"open the basement"`
    cat = scenarios.as_user("cat").with_login(join("cat", right))
    expect cat.get("/plans").status() == 200 and log_in("ann").get("/plans").status() == 200
    expect join("ann", right).status() == 409

    form = "name=dan&password=dan+password&code=open+the+basement"
    expect anonymous().post("/join", form, :form).status() == 200
  })
}

test "an empty code stops the server from starting" with scenarios {
  scenarios.run(main.main, autostart: false, () => {
    ended = scenarios.run_command("JOIN_CODE=")
    expect ended.exit_code == 2 and ended.stderr.contains("JOIN_CODE")
  })
}
