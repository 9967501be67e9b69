import keys
import server/scenarios
import ./helpers { admin, listed, new_user, test_keys, with_server }

with scenarios
with Keys, keys.KeyChecks = test_keys()

test "only a lead changes a target" {
  with_server(() => {
    (ann, lee) = (new_user("ann", "planner"), new_user("lee", "lead"))
    target = `{"service_level":96.5,"weeks_of_cover":1.5}`
    expect ann.put("/targets/a_variable", target).status() == 403
    expect admin().put("/targets/a_variable", target).status() == 403
    expect lee.put("/targets/d_steady", target).status() == 404
    expect lee.put("/targets/a_variable", target.replace("96.5", "100.1")).status() == 400
    expect lee.put("/targets/a_variable", target).status() == 204
    expect ann.get("/targets").json_at("items.1.target") == target
    expect listed("/targets", ["class"]) == Class.all.map(class => "{class.name}")
  })
}
