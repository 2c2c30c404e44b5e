// Tests of every route, for leaks between organizations and between roles.
import server/access_test { Customer }
import server/scenarios { as_user }
import ./scene { Org, join, new_org, resources, with_server }

with scenarios

fn set_up_organization(name: Str) -> Customer {
  platform = new_org(name)
  (owner, owner_id) = join(name)
  _ = platform.set_role(owner_id, "owner")
  org = Org { ..platform, client: owner }

  // The platform team hands the organization over, so that nobody is in both customers.
  platform_id = scenarios.anonymous().post("/login", scene.login_of("platform")).text_at("id")
  expect owner.delete("{org.path}/people/{platform_id}").status() == 204

  ((spare, spare_id), finance) =
    (join("{name}_spare"), org.as_new_person("{name}_finance", "finance"))
  _ = org.set_role(spare_id, "admin")
  (agent, workload) = (org.as_new_key("meter", name), org.as_new_key("workload", name))
  spare_key = org.add_key("workload", name)
  ids = org.add_sample_nodes()
  _ = (org.set_limit(ids.search, 25), org.set_restarts(true))
  _ = org.report(ids.search, 1, org.ask(ids.search, 3).int_at("id"))
  for resource in resources[1..] {
    org.on(resource).set_sample_limits(ids)
    _ = org.on(resource).report(ids.ads, 1)
  }

  _ = owner.get("{org.path}/nodes/{org.root}/reports/2027-03")
  _ = workload.ask(ids.ads, 1)
  _ = org.add(ids.research, "project", "{name} project")
  _ = org.remove(org.add(ids.research, "project", "{name} finished project"))
  spare_workload =
    as_user("{name}_spare_key").with_header("authorization", "Bearer {spare_key.text_at("key")}")

  Customer {
    people: [owner, finance.client, agent.client, workload.client],
    staff: [platform.client],
    staff_only: ["POST /orgs"],
    refused: [
      (finance.client, "POST PUT DELETE /orgs/:org/*"),
      (agent.client, "/orgs/:org/* except /orgs/:org/nodes /orgs/:org/nodes/:node/usage"),
      (
        workload.client,
        "/orgs/:org/* except /orgs/:org/nodes /orgs/:org/nodes/:node/grants /orgs/:org/grants/*",
      ),
    ],
    leavers: [
      (spare, owner.new_request("DELETE", "{org.path}/people/{spare_id}", "")),
      (
        spare_workload,
        owner.new_request("DELETE", "{org.path}/keys/{spare_key.text_at("id")}", ""),
      ),
    ],
  }
}

// This finds each route by itself, including any that's added later.
test "each route keeps organizations and roles apart" {
  set_time_limit(10m)
  access_test.run(with_server, set_up_organization, [
    // An account can be in several organizations, so any admin who has its id may add it.
    :shared_input("PUT /orgs/:org/people/:id", "id"),
  ])
}
