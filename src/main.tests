// Tests of the whole service: against a plain model of the spec, and for leaks between
// organizations.
import csv
import json
import random
import server/access_test { Customer }
import server/scenarios { Reply }
import ./scene { Org, join, new_org, sample, with_server }

with scenarios

// ## A model
// It keeps only what was asked for, works out every total afresh, and allows a change exactly if
// the spec's rules hold after it. Nodes and grants go by their positions.

const parents: List<Int?> = [none, 0, 0, 1, 1, 3, 3]

data ModelNode { limit: Int = 0, reserve: Int = 0, metered: Int = 0 }
data ModelGrant is json.Json { id: Int, node: Int, held: Int }
data Model { nodes: List<ModelNode>, grants: List<ModelGrant> = [] }

fn children(node: Int) -> List<Int> {
  var found = List<Int>()
  for child, parent in parents {
    if parent == node { found.push(child) }
  }

  found
}

fn Model.rolled_up(self, node: Int) -> Int {
  held = @grants.filter(grant => grant.node == node).sum(grant => grant.held)
  @nodes[node].metered + held + children(node).sum(child => @rolled_up(child))
}

fn Model.over(self, node: Int) -> Int { max(@rolled_up(node) - @nodes[node].limit, 0) }

fn Model.is_allowed(self) -> Bool {
  @over(0) == 0 and every at, node in @nodes {
    node.metered >= 0
      and children(at).sum(child => @over(child)) <= node.reserve
      and children(at).sum(child => @nodes[child].limit) + node.reserve <= node.limit
  }
}

// Takes a random step on both, and returns the model as it would be if the step were allowed.
fn take_step(edit rng: random.Rng, org: Org, ids: [Int], model: Model) -> (Model, Reply) {
  var next = copy model
  (node, amount) = (rng.below(ids.size), 1 + rng.below(12))
  kind = rng.below(if model.grants.is_empty() { 4 } else { 6 })
  reply = match kind {
    0 => {
      limit = max(model.nodes[node].limit + rng.below(17) - 8, 0)
      reserve = rng.below(12)
      next.nodes[node] = ModelNode { ..model.nodes[node], limit, reserve }
      org.set_limit(ids[node], limit, reserve)
    }
    1 => {
      asked = org.ask(ids[node], amount)
      id = if asked.status() == 201 { asked.int_at("id") } else { 0 }
      next.grants.push(ModelGrant { id, node, held: amount })
      asked
    }
    2 | 3 => {
      change = if kind == 2 { amount } else { -amount }
      next.nodes[node].metered += change
      org.report(ids[node], change)
    }
    4 => {
      edit grant = next.grants[rng.below(model.grants.size)]
      grant.held = max(grant.held - amount, 0)
      next.nodes[grant.node].metered += amount
      org.report(ids[grant.node], amount, grant.id)
    }
    else => {
      edit grant = next.grants[rng.below(model.grants.size)]
      grant.held = 0
      org.client.delete("{org.path}/grants/{grant.id}")
    }
  }

  (next, reply)
}

data ReportRow is csv.Csv { node: Int, resource: Text, rolled_up_closing: Int }

fn expect_same_totals(org: Org, ids: [Int], model: Model) {
  report = org.client.get("{org.path}/nodes/{org.root}/reports/2027-03").body
  rows = csv.decode<ReportRow>(report, ',').filter(row => row.resource == "compute")
  open = org.client.get("{org.path}/grants?limit=200").json_at("items")
  grants = json.decode<List<ModelGrant>>(open)
  for node, id in ids {
    held = model.grants.filter(grant => grant.node == node).sum(grant => grant.held)
    expect grants.filter(grant => grant.node == id).sum(grant => grant.held) == held

    shown = org.client.get("{org.path}/nodes/{id}/rollup")
    expect shown.int_at("node.usage.compute.rolled_up") == model.rolled_up(node)
    expect shown.int_at("node.usage.compute.held") == held
    expect shown.int_at("node.usage.compute.borrowed") == model.over(node)
    expect rows[node].node == id and rows[node].rolled_up_closing == model.rolled_up(node)
  }
}

test "the service agrees with the model" {
  set_time_limit(120s)
  var rng = random.new(each(1, 2, 3))
  with_server(() => {
    org = new_org()
    var ids: List<Int> = [org.root], model = Model { nodes: [] }
    for node, (limit, reserve) in [(80, 10), (50, 8), (10, 0), (25, 5), (10, 0), (8, 0), (8, 0)] {
      if parents[node] is some(parent) { ids.push(org.add(ids[parent], "department", "n{node}")) }
      expect org.set_limit(ids[node], limit, reserve).status() == 200
      model.nodes.push(ModelNode { limit, reserve })
    }

    for step in 1..=150 {
      (next, reply) = take_step(edit rng, org, ids, model)
      if next.is_allowed() {
        expect reply.status() is 200 | 201 | 204
        model = next
      } else {
        expect reply.status() == 409
      }

      if step % 10 == 0 { expect_same_totals(org, ids, model) }
    }
  })
}

// ## Access

fn set_up_organization(name: Str) -> Customer {
  (platform, ids) = sample(name)
  (owner, owner_id) = join(name)
  _ = platform.set_role(owner_id, "owner")
  org = Org { ..platform, client: owner }

  // The platform team hands the organization over, so that nobody is in both customers.
  platform_id = scenarios.anonymous().post("/login", scene.login_of("platform")).text_at("id")
  expect owner.delete("{org.path}/people/{platform_id}").status() == 204

  ((spare, spare_id), finance) =
    (join("{name}_spare"), org.as_new_person("{name}_finance", "finance"))
  _ = org.set_role(spare_id, "admin")
  _ = org.set_limit(ids.search, 25)
  _ = org.report(ids.search, 1, org.ask(ids.search, 3).int_at("id"))
  _ = owner.get("{org.path}/nodes/{org.root}/reports/2027-03")
  (agent, workload) = (org.as_new_key("meter", name), org.as_new_key("workload", name))
  _ = workload.ask(ids.ads, 1)
  _ = org.add(ids.research, "project", "{name} project")

  Customer {
    people: [owner, finance.client, agent.client, workload.client],
    staff: [platform.client],
    staff_only: ["POST /orgs"],
    refused: [
      (finance.client, "POST PUT DELETE /orgs/:org/*"),
      (agent.client, "/orgs/:org/* except /orgs/:org/nodes /orgs/:org/nodes/:node/usage"),
      (
        workload.client,
        "/orgs/:org/* except /orgs/:org/nodes /orgs/:org/nodes/:node/grants /orgs/:org/grants/*",
      ),
    ],
    leavers: [(spare, owner.new_request("DELETE", "{org.path}/people/{spare_id}", ""))],
  }
}

// This finds each route by itself, including any that's added later.
test "each route keeps organizations and roles apart" {
  set_time_limit(10m)
  access_test.run(with_server, set_up_organization, [
    // An account can be in several organizations, so any admin who has its id may add it.
    :shared_input("PUT /orgs/:org/people/:id", "id"),
  ])
}
