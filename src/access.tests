// What each role may do. main.tests tries every route as other organizations and as lesser roles.
import server/scenarios
import ./scene { sample, with_server }

with scenarios

// A key isn't recognized on a route that's only for people, so it gets 401 there.
test "each role does its own job and no other" {
  with_server(() => {
    (org, ids) = sample()
    for (caller, expected) in [
      (org.as_new_key("meter"), [200, 403, 403, 401, 401, 401]),
      (org.as_new_key("workload"), [403, 201, 403, 401, 401, 401]),
      (org.as_new_key("dashboard"), [403, 403, 200, 401, 401, 401]),
      (org.as_new_person("fay", "finance"), [403, 403, 200, 403, 403, 403]),
      (org.as_new_person("ann", "admin"), [200, 201, 200, 200, 201, 200]),
    ] {
      expect expected == [
        caller.report(ids.search, 1).status(),
        caller.ask(ids.search, 1).status(),
        caller.client.get("{org.path}/nodes/{org.root}/rollup").status(),
        caller.set_limit(ids.ads, 20).status(),
        caller.try_to_add(org.root, "project", "Maps").status(),
        caller.client.get("{org.path}/keys").status(),
      ]
    }
  })
}
