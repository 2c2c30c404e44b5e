// An organization's data mustn't show to outsiders, even through a count or the wording of a
// refusal. server/two_worlds would find the requests itself, but takes five minutes on these
// routes.
import json
import server/scenarios { fill_in_path, served_routes }
import ./scene { Org, join, new_org, password_of, sample, with_key, with_server }

with scenarios

// The ids that the hidden node and grant get.
const hidden_node = 3
const hidden_grant = 1

const unknown_path: Text = "/orgs/tenant:{"0".repeat(32)}"

// Sends requests that leave the organization as it was, and returns each one's status and body.
fn probe(org: Org, nodes: [Int]) -> List<Text> {
  // These empty the cache, so that the rollups are worked out again.
  var replies = [1, 0].map(limit => org.set_limit(org.root, limit))
  for list in ["nodes", "grants", "people", "keys"] {
    replies.push(org.client.get("{org.path}/{list}"))
  }

  for node in nodes {
    replies.append([
      org.client.get("{org.path}/nodes/{node}/rollup"),
      org.client.get("{org.path}/nodes/{node}/reports/2027-03"),
      org.try_to_add(node, "organization", "Merger"),
      org.remove(node),
      org.set_limit(node, 0, 1),
      org.ask(node, 9, key: "a"),
      org.report(node, -1, key: "b"),
      org.report(node, 1, hidden_grant, key: "c"),
    ])
  }

  replies.append([org.release(hidden_grant), org.client.get("/orgs")])
  replies.map(reply => "{reply.status()} {reply.body}")
}

test "an outsider's replies don't depend on an organization's nodes, limits, usage or members" {
  with_server(() => {
    (org, other, (bo, id)) = (new_org(), new_org("Other"), join("bo"))
    _ = other.set_role(id, "owner")
    (inside, outside) = (Org { ..other, client: bo }, Org { ..org, client: bo })
    nodes = [org.root, other.root, hidden_node]

    // Nor can he tell it from an organization that doesn't exist.
    unknown = Org { ..outside, path: unknown_path }
    before = (probe(inside, nodes), probe(unknown, nodes))
    expect probe(outside, nodes) == before.1

    expect org.add(org.root, "project", "Merger") == hidden_node
    expect org.set_limit(org.root, 100, 50).status() == 200
    expect org.ask(hidden_node, 20, key: "a").int_at("id") == hidden_grant
    expect org.report(hidden_node, 99).text_at("ran_out.name") == "Merger"
    expect org.report(hidden_node, 99, key: "b").status() == 409
    expect org.report(hidden_node, 5, hidden_grant, key: "c").status() == 200
    for member in [org.as_new_person("fay", "finance"), org.as_new_key("dashboard")] {
      for node in nodes { _ = member.client.get("{org.path}/nodes/{node}/rollup") }
    }

    expect (probe(inside, nodes), probe(outside, nodes)) == before
  })
}

// This finds each route by itself, including any that's added later.
test "on every route, an outsider can't tell an organization from one that doesn't exist" {
  with_server(() => {
    ((org, ids), (bo, _)) = (sample(), join("bo"))
    _ = org.ask(ids.search, 1)
    (key, foreign_key) = (org.add_key("meter").text_at("id"), new_org("Other").as_new_key("meter"))
    owner = org.client.get("{org.path}/people").text_at("items.0.id")
    values: List<Text> = ["1", "{ids.search}", "compute", "2027-03", key, owner]

    // Adding a key is the one route that reads its body before it admits the caller.
    body = json.object()
      .put("label", "a")
      .put("role", "meter")
      .put("password", password_of("bo"))
      .finish()
    for (method, pattern) in served_routes() {
      rest = pattern.strip_prefix("/orgs/:org") else continue
      sent: Str = if method == "GET" { "" } else { body }
      for path in fill_in_path(rest, values) {
        for outsider in [bo, foreign_key.client] {
          real = with_key(outsider).call(method, "{org.path}{path}", sent)
          unknown = with_key(outsider).call(method, "{unknown_path}{path}", sent)
          expect real.status() is 401 | 404
          expect real.status() == unknown.status() and real.body == unknown.body
        }
      }
    }
  })
}
