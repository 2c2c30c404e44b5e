// An organization's data mustn't show to outsiders, even through a count or the wording of a
// refusal. server/two_worlds would find the requests itself, but takes five minutes on these
// routes.
import server/scenarios
import ./scene { Org, join, new_org, with_server }

with scenarios

// The ids that the hidden node and grant get.
const hidden_node = 3
const hidden_grant = 1

// Sends requests that leave the organization as it was, and returns each one's status and body.
fn probe(org: Org, nodes: [Int]) -> List<Text> {
  // These empty the cache, so that the rollups are worked out again.
  var replies = [1, 0].map(limit => org.set_limit(org.root, limit))
  for list in ["nodes", "grants", "people", "keys"] {
    replies.push(org.client.get("{org.path}/{list}"))
  }

  for node in nodes {
    replies.append([
      org.client.get("{org.path}/nodes/{node}/rollup"),
      org.client.get("{org.path}/nodes/{node}/reports/2027-03"),
      org.try_to_add(node, "organization", "Merger"),
      org.set_limit(node, 0, 1),
      org.ask(node, 9, key: "a"),
      org.report(node, -1, key: "b"),
      org.report(node, 1, hidden_grant, key: "c"),
    ])
  }

  replies.append([org.release(hidden_grant), org.client.get("/orgs")])
  replies.map(reply => "{reply.status()} {reply.body}")
}

test "an outsider's replies don't depend on an organization's nodes, limits, usage or members" {
  with_server(() => {
    (org, other, (bo, id)) = (new_org(), new_org("Other"), join("bo"))
    _ = other.set_role(id, "owner")
    (inside, outside) = (Org { ..other, client: bo }, Org { ..org, client: bo })
    nodes = [org.root, other.root, hidden_node]

    // Nor can he tell it from an organization that doesn't exist.
    unknown = Org { ..outside, path: "/orgs/tenant:{"0".repeat(32)}" }
    before = (probe(inside, nodes), probe(unknown, nodes))
    expect probe(outside, nodes) == before.1

    expect org.add(org.root, "project", "Merger") == hidden_node
    expect org.set_limit(org.root, 100, 50).status() == 200
    expect org.ask(hidden_node, 20, key: "a").int_at("id") == hidden_grant
    expect org.report(hidden_node, 99, key: "b").status() == 409
    expect org.report(hidden_node, 5, hidden_grant, key: "c").status() == 200
    for member in [org.as_new_person("fay", "finance"), org.as_new_key("dashboard")] {
      for node in nodes { _ = member.client.get("{org.path}/nodes/{node}/rollup") }
    }

    expect (probe(inside, nodes), probe(outside, nodes)) == before
  })
}
