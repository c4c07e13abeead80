import keys
import server/scenarios { anonymous }
import server/test_db
import ./scene { Team, admin, join, range_of, register, with_server }

with scenarios, Keys, keys.KeyChecks = scene.fake_keys()

test "the admin adds an account, and can change its role" {
  with_server(() => {
    expect anonymous().put("/accounts/ann", `{"role":"volunteer"}`).status() == 401
    expect admin().put("/accounts/ann", `{"role":"volunteer"}`).text_at("role") == "volunteer"
    expect admin().put("/accounts/ann", `{"role":"validator"}`).text_at("role") == "validator"
    expect admin().put("/accounts/ann", `{"role":"admin"}`).status() == 400
    expect admin().put("/accounts/Ann", `{"role":"volunteer"}`).status() == 404
    expect test_db.rows("select name, role from account") == [["ann", "validator"]]
  })
}

test "only the admin manages accounts" {
  with_server(() => {
    for role in Role.all {
      member = join(role.name, role)
      expect member.put("/accounts/{role.name}", `{"role":"validator"}`).status() == 403
      expect member.post("/accounts/{role.name}/token", "").status() == 403
    }
  })
}

test "a new token ends the last one" {
  with_server(() => {
    ann = join("ann", :volunteer)
    expect ann.post("/accounts/ann/token", "").status() == 403
    expect admin().post("/accounts/ann/token", "").status() == 201
    expect ann.post("/accounts/ann/token", "").status() == 401
    expect admin().post("/accounts/nobody/token", "").status() == 404
  })
}

test "an account's votes still count under a new token, and are still its own" {
  with_server(() => {
    team = Team()
    register(["c1 c v s5"])
    team.agree("c1", :destroyed)
    renewed = scene.with_new_token("ann")
    expect team.ann.get("/buildings/c1").status() == 401
    expect range_of("c") == "1..1"
    expect renewed.get("/buildings/c1").text_at("my_vote") == "destroyed"
  })
}
