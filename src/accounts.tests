// Scenes of logging out and leaving. Those of joining are in join_code.tests.
import server/scenarios { day, wait }
import ./scenes { expected_total, new_loan, sign_up, wait_days, with_server }

with scenarios

test "logging out ends that session, and no other" {
  with_server(() => {
    (first, second) = (sign_up("bob"), scenes.log_in("bob"))
    expect first.post("/logout", "").status() == 204
    expect [first, second].map(bob => bob.get("/prototypes").status()) == [401, 200]
  })
}

test "an old session needs the password to delete the account" {
  with_server(() => {
    ann = sign_up("ann")
    wait(day)
    expect ann.delete("/me").status() == 403
    expect ann.call("DELETE", "/me", `{"password":"ann password"}`).status() == 204
  })
}

test "a player who leaves with a stove on loan doesn't hold up anyone else's days" {
  with_server(() => {
    (ann, bo) = (sign_up("ann"), sign_up("bo"))
    (_, loan) = (new_loan(ann), new_loan(bo))
    expect ann.delete("/me").status() == 204
    wait_days(7)
    expect bo.get(loan).json_at("total") == expected_total(7)
  })
}
