import keys
import server/scenarios { anonymous }
import server/test_db
import ./scene { admin, join, with_server }

with scenarios, Keys, keys.KeyChecks = scene.fake_keys()

test "the admin adds an account, and can change its role" {
  with_server(() => {
    expect anonymous().put("/accounts/ann", `{"role":"volunteer"}`).status() == 401
    expect admin().put("/accounts/ann", `{"role":"volunteer"}`).text_at("role") == "volunteer"
    expect admin().put("/accounts/ann", `{"role":"validator"}`).text_at("role") == "validator"
    expect admin().put("/accounts/ann", `{"role":"admin"}`).status() == 400
    expect admin().put("/accounts/Ann", `{"role":"volunteer"}`).status() == 404
    expect test_db.rows("select name, role from account") == [["ann", "validator"]]
  })
}

test "only the admin manages accounts" {
  with_server(() => {
    for role in Role.all {
      member = join(role.name, role)
      expect member.put("/accounts/{role.name}", `{"role":"validator"}`).status() == 403
      expect member.post("/accounts/{role.name}/token", "").status() == 403
    }
  })
}

test "a new token ends the last one" {
  with_server(() => {
    ann = join("ann", :volunteer)
    expect ann.post("/accounts/ann/token", "").status() == 403
    expect admin().post("/accounts/ann/token", "").status() == 201
    expect ann.post("/accounts/ann/token", "").status() == 401
    expect admin().post("/accounts/nobody/token", "").status() == 404
  })
}
