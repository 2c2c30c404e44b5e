// Writes take several locks: the caller's session or key, their seat, and their organization. Two
// that take them in opposite orders deadlock, and under load one of those may never get through.
import json
import random
import tasks
import server/scenarios { Call, TestClient, anonymous, checkpoint }
import ./scene { Org, join, login_of, password_of, sample, untried_routes, with_key, with_server }

with scenarios

fn add_key(org: Org, role: Str) -> (TestClient, Text) {
  added = org.add_key(role)
  (anonymous().with_header("authorization", "Bearer {added.text_at("key")}"), added.text_at("id"))
}

fn add_admin(org: Org, name: Str) -> (TestClient, Text) {
  (client, id) = join(name)
  expect org.set_role(id, "admin").status() == 204
  (client, id)
}

// A call to each route that writes. Each way of losing access befalls someone who is writing, and
// who is taking away someone else's.
fn every_write() -> List<Call> {
  (org, ids) = sample()
  (owner, node) = (org.client, "{org.path}/nodes/{ids.search}")
  one = `{"resource":"compute","amount":1}`
  var calls: List<Call> = [
    owner.new_request("POST", "/orgs", `{"name":"Other"}`),
    anonymous().new_request("POST", "/join", login_of("eve")),
    anonymous().new_request("POST", "/login", login_of("platform")),
  ]

  for name in ["removed", "demoted", "leaving", "rekeyed"] {
    ((admin, admin_id), (workload, key_id)) = (add_admin(org, name), add_key(org, "workload"))
    grant = Org { ..org, client: workload }.ask(ids.search, 1).int_at("id")
    password = json.object().put("password", password_of(name))
    new_key = (copy password).put("label", name).put("role", "meter").finish()
    new_node = json.object().put("parent", org.root).put("kind", "project").put("name", name)
    finished = org.add(org.root, "project", "finished by {name}")
    seat = "{org.path}/people/{admin_id}"
    calls.append([
      with_key(workload).new_request("POST", "{node}/grants", one),
      workload.new_request("DELETE", "{org.path}/grants/{grant}", ""),
      admin.new_request("DELETE", "{org.path}/keys/{key_id}", ""),
      admin.new_request("POST", "{org.path}/keys", new_key),
      admin.new_request("POST", "{org.path}/nodes", new_node.finish()),
      admin.new_request("DELETE", "{org.path}/nodes/{finished}", ""),
      admin.new_request("PUT", "{node}/limits/compute", `{"limit":21}`),
      owner.new_request("PUT", "{org.path}/restarts/compute", `{"monthly":true}`),
      with_key(admin).new_request("POST", "{node}/usage", one),
      match name {
        "removed" => owner.new_request("DELETE", seat, "")
        "demoted" => owner.new_request("PUT", seat, `{"role":"finance"}`)
        "leaving" => admin.new_request("POST", "/logout", "")
        else => admin.new_request(
          "POST",
          "/password",
          password.put("new_password", "a new one!").finish(),
        )
      },
    ])
  }

  calls
}

test "writes that come at once, in any order, never deadlock" {
  set_time_limit(5m)
  var rng = random.new(each(0..20))
  with_server(() => {
    var calls = every_write()
    expect untried_routes(calls).all(route => route.starts_with("GET "))

    rng.shuffle(edit calls)
    since = checkpoint()
    statuses = tasks.map_index(calls.size, at => calls[at].send().status())
    expect not since.was_logged("deadlock")
    expect statuses.all(status => status is 200 | 201 | 204 | 401 | 403 | 404)
  })
}
