// Removing a project or a department.
import json
import server/scenarios { Reply }
import ./scene { Org, join, new_org, resources, with_server }

with scenarios

data Ids { eng: Int, search: Int, ads: Int }

// The organization has 100 of compute. Eng has 50 of that, and under it Search has 30 and Ads 20.
fn acme() -> (Org, Ids) {
  org = new_org()
  eng = org.add(org.root, "department", "Eng")
  (search, ads) = (org.add(eng, "project", "Search"), org.add(eng, "project", "Ads"))
  ids = Ids { eng, search, ads }
  set_limits(org, ids)
  (org, ids)
}

fn set_limits(org: Org, ids: Ids) {
  for (node, limit) in [(org.root, 100), (ids.eng, 50), (ids.search, 30), (ids.ads, 20)] {
    expect org.set_limit(node, limit).status() == 200
  }
}

fn rollup(org: Org, node: Int) -> Reply { org.client.get("{org.path}/nodes/{node}/rollup") }

// One figure of a node's rollup.
fn shown(org: Org, node: Int, figure: Str) -> Int {
  rollup(org, node).int_at("node.usage.{org.resource}.{figure}")
}

data Named is json.Json { name: Text }

fn names(reply: Reply, list: Str) -> List<Text> {
  json.decode<List<Named>>(reply.json_at(list)).map(node => copy node.name)
}

fn refusal(reply: Reply) -> Text { "{reply.status()} {reply.text_at("error")}" }

test "a removed node leaves the list and the rollup, and its limit can be handed out again" {
  with_server(() => {
    (compute, ids) = acme()
    for resource in resources[1..] { set_limits(compute.on(resource), ids) }
    expect names(rollup(compute, ids.eng), "children") == ["Search", "Ads"]
    expect refusal(compute.set_limit(ids.ads, 50)) == "409 over_allocated"

    expect compute.remove(ids.search).status() == 204
    expect names(compute.client.get("{compute.path}/nodes"), "items") == ["Acme", "Eng", "Ads"]
    expect names(rollup(compute, ids.eng), "children") == ["Ads"]
    for resource in resources {
      org = compute.on(resource)
      expect shown(org, ids.eng, "limit") == 50
      expect org.set_limit(ids.ads, 50).status() == 200
      expect refusal(org.set_limit(ids.ads, 51)) == "409 over_allocated"
    }
  })
}

test "a removed node gets 404, and a node that takes its name starts afresh" {
  with_server(() => {
    (org, ids) = acme()
    expect shown(org, ids.search, "limit") == 30
    expect org.remove(ids.search).status() == 204
    for resource in resources {
      expect org.on(resource).ask(ids.search, 1).status() == 404
      expect org.on(resource).report(ids.search, 1).status() == 404
      expect org.on(resource).set_limit(ids.search, 0).status() == 404
    }

    expect rollup(org, ids.search).status() == 404
    expect org.try_to_add(ids.search, "project", "Index").status() == 404
    expect org.remove(ids.search).status() == 404

    added = org.try_to_add(ids.eng, "project", "Search")
    again = added.int_at("id")
    expect added.status() == 201 and again != ids.search
    expect shown(org, again, "limit") == 0 and shown(org, again, "own") == 0
    expect refusal(org.try_to_add(ids.eng, "project", "Search")) == "409 name_taken"
    expect org.remove(again).status() == 204
  })
}

test "a node can't be removed until its grant is released" {
  with_server(() => {
    (org, ids) = acme()
    grant = org.ask(ids.search, 5).int_at("id")
    refused = org.remove(ids.search)
    expect refusal(refused) == "409 in_use" and refused.text_at("node.name") == "Search"
    expect shown(org, ids.search, "own") == 5 and shown(org, ids.search, "limit") == 30

    expect org.release(grant).status() == 204
    expect org.remove(ids.search).status() == 204
    expect org.release(grant).status() == 204
    expect org.report(ids.search, 1, grant).status() == 404
  })
}

test "metered usage of any resource keeps a node, and the refusal changes nothing" {
  resource = each("storage", "requests")
  with_server(() => {
    (compute, ids) = acme()
    org = compute.on(resource)
    for node in [org.root, ids.eng, ids.search] { expect org.set_limit(node, 10).status() == 200 }
    expect org.report(ids.search, 4).status() == 200
    expect refusal(org.remove(ids.search)) == "409 in_use"
    expect shown(compute, ids.search, "limit") == 30 and shown(org, ids.search, "own") == 4

    expect org.report(ids.search, -4).status() == 200
    expect org.remove(ids.search).status() == 204
    expect org.set_limit(ids.ads, 10).status() == 200
  })
}

test "a department is removed after its children, and the organization never is" {
  with_server(() => {
    (org, ids) = acme()
    expect org.report(ids.eng, 1).status() == 200
    expect refusal(org.remove(org.root)) == "400 wrong_kind"
    expect refusal(org.remove(ids.eng)) == "409 has_children"
    for node in [ids.search, ids.ads] { expect org.remove(node).status() == 204 }
    expect refusal(org.remove(ids.eng)) == "409 in_use"

    expect org.report(ids.eng, -1).status() == 200
    expect org.remove(ids.eng).status() == 204
    expect org.try_to_add(ids.eng, "project", "Maps").status() == 404
    expect refusal(org.remove(org.root)) == "400 wrong_kind"
  })
}

test "only an organization's own owners and admins can remove a node" {
  with_server(() => {
    (org, ids) = acme()
    (other, (bo, id)) = (new_org("Other"), join("bo"))
    expect other.set_role(id, "owner").status() == 204

    finance = org.as_new_person("fay", "finance")
    for node in [ids.search, org.root, 99] { expect finance.remove(node).status() == 403 }
    for role in ["meter", "workload", "dashboard"] {
      expect org.as_new_key(role).remove(ids.search).status() == 401
    }

    expect Org { ..org, client: bo }.remove(ids.search).status() == 404
    expect Org { ..other, client: bo }.remove(ids.search).status() == 404
    expect org.as_new_person("ann", "admin").remove(ids.search).status() == 204
  })
}
