import keys
import sql
import server/scenarios
import server/test_db
import ./scene { admin, join, register, rule, vote, with_server }

with scenarios, Keys, keys.KeyChecks = scene.fake_keys()

fn is_refused(statement: sql.Statement) -> Bool {
  with db.Pool = db.new_pool(), db.Db = test_db.of_scene() {
    _ = db.execute(statement) catch _ { return true }
    false
  }
}

test "the database refuses a second vote, and a verdict that doesn't follow" {
  with_server(() => {
    register(["b1 d v s", "b2 d v s"])
    _ = vote(join("ann", :volunteer), "b1", :major)
    _ = join("bo", :volunteer)
    expect is_refused("insert into vote values ('b1', 'ann', 'major')")
    expect is_refused("insert into vote values ('b1', 'bo', 'minor')")
    expect is_refused("delete from vote")
    expect is_refused("insert into ruling values ('b1', 'minor', 'bo', now())")
    expect is_refused("update building set verdict = 'undamaged' where code = 'b2'")
    expect is_refused("update vote set answer = 'minor'")
    expect is_refused("update vote set building = 'b2'")
    expect is_refused("insert into building values ('b3', 'd', 'v', 's', 0, 0, 'undamaged')")

    // This one leaves the verdict true.
    expect not is_refused("insert into vote values ('b1', 'bo', 'major')")

    _ = rule(join("val", :validator), "b1", :destroyed)
    expect is_refused("update ruling set answer = 'minor'")
    expect is_refused("delete from ruling")
    expect is_refused("update building set verdict = 'major' where code = 'b1'")
  })
}
