// Removing a project or a department.
import json
import tasks
import server/scenarios { Reply, becomes_true }
import ./scene {
  Ids, Org, acme, across_midnight, after, compute_rows, go_to, join, monthly_report, new_org,
  refusal, resources, rollup, sample, shown, stored_usage, with_key, with_server,
}

with scenarios

data Named is json.Json { name: Text }

fn names(reply: Reply, list: Str) -> List<Text> {
  json.decode<List<Named>>(reply.json_at(list)).map(node => copy node.name)
}

test "a removed node leaves the list and the rollup, and its limit can be handed out again" {
  with_server(() => {
    (compute, ids) = sample()
    for resource in resources[1..] { compute.on(resource).set_sample_limits(ids) }
    expect names(rollup(compute, ids.research), "children") == ["Search", "Ads"]
    expect refusal(compute.set_limit(ids.ads, 50)) == "409 over_allocated"

    expect compute.remove(ids.search).status() == 204
    expect names(compute.client.get("{compute.path}/nodes"), "items") == ["Acme", "Research", "Ads"]
    expect names(rollup(compute, ids.research), "children") == ["Ads"]
    for resource in resources {
      org = compute.on(resource)
      expect shown(org, ids.research, "limit") == 60
      expect org.set_limit(ids.ads, 50).status() == 200
      expect refusal(org.set_limit(ids.ads, 51)) == "409 over_allocated"
    }
  })
}

test "the list's next page skips no node, although the one that it follows has been removed" {
  with_server(() => {
    org = acme()
    search = org.add_project("Search", 20)
    added = ["Ads", "Maps", "Mail"].map(name => org.add(org.root, "project", name))
    first = org.client.get("{org.path}/nodes?limit=2")
    expect names(first, "items") == ["Acme", "Search"]

    for node in [search, added[0]] { expect org.remove(node).status() == 204 }
    second = org.client.get("{org.path}/nodes?limit=2&after={first.text_at("next")}")
    expect names(second, "items") == ["Maps", "Mail"]
    expect json.parse(second.body).at("next").opt_text() is none
  })
}

test "a removed node gets 404, and a node that takes its name starts afresh" {
  with_server(() => {
    (org, ids) = sample()
    expect shown(org, ids.search, "limit") == 20
    expect org.remove(ids.search).status() == 204
    for resource in resources {
      expect org.on(resource).ask(ids.search, 1).status() == 404
      expect org.on(resource).report(ids.search, 1).status() == 404
      expect org.on(resource).set_limit(ids.search, 0).status() == 404
    }

    expect rollup(org, ids.search).status() == 404
    expect org.try_to_add(ids.search, "project", "Index").status() == 404
    expect org.remove(ids.search).status() == 404

    added = org.try_to_add(ids.research, "project", "Search")
    again = added.int_at("id")
    expect added.status() == 201 and again != ids.search
    expect shown(org, again, "limit") == 0 and shown(org, again, "own") == 0
    expect refusal(org.try_to_add(ids.research, "project", "Search")) == "409 name_taken"
    expect org.remove(again).status() == 204
  })
}

test "a node can't be removed until its grant is released" {
  with_server(() => {
    (org, ids) = sample()
    grant = org.ask(ids.search, 5).int_at("id")
    refused = org.remove(ids.search)
    expect refusal(refused) == "409 in_use" and refused.text_at("node.name") == "Search"
    expect shown(org, ids.search, "own") == 5 and shown(org, ids.search, "limit") == 20

    expect org.release(grant).status() == 204
    expect org.remove(ids.search).status() == 204
    expect org.release(grant).status() == 204
    expect org.report(ids.search, 1, grant).status() == 404
  })
}

test "metered usage of any resource keeps a node, and the refusal changes nothing" {
  resource = each("storage", "requests")
  with_server(() => {
    (compute, ids) = sample()
    org = compute.on(resource)
    for node in [org.root, ids.research, ids.search] {
      expect org.set_limit(node, 10).status() == 200
    }

    expect org.report(ids.search, 4).status() == 200
    expect refusal(org.remove(ids.search)) == "409 in_use"
    expect shown(compute, ids.search, "limit") == 20 and shown(org, ids.search, "own") == 4

    expect org.report(ids.search, -4).status() == 200
    expect org.remove(ids.search).status() == 204
    expect org.set_limit(ids.ads, 10).status() == 200
  })
}

test "a department is removed after its children, and the organization never is" {
  with_server(() => {
    (org, ids) = sample()
    expect org.report(ids.research, 1).status() == 200
    expect refusal(org.remove(org.root)) == "400 wrong_kind"
    expect refusal(org.remove(ids.research)) == "409 has_children"
    for node in [ids.search, ids.ads] { expect org.remove(node).status() == 204 }
    expect refusal(org.remove(ids.research)) == "409 in_use"

    expect org.report(ids.research, -1).status() == 200
    expect org.remove(ids.research).status() == 204
    expect org.try_to_add(ids.research, "project", "Maps").status() == 404
    expect refusal(org.remove(org.root)) == "400 wrong_kind"
  })
}

test "only an organization's own owners and admins can remove a node" {
  with_server(() => {
    (org, ids) = sample()
    (other, (bo, id)) = (new_org("Other"), join("bo"))
    expect other.set_role(id, "owner").status() == 204

    finance = org.as_new_person("fay", "finance")
    for node in [ids.search, org.root, 99] { expect finance.remove(node).status() == 403 }
    for role in ["meter", "workload", "dashboard"] {
      expect org.as_new_key(role).remove(ids.search).status() == 401
    }

    expect Org { ..org, client: bo }.remove(ids.search).status() == 404
    expect Org { ..other, client: bo }.remove(ids.search).status() == 404
    expect org.as_new_person("ann", "admin").remove(ids.search).status() == 204
  })
}

// ## Months

test "a removal changes no report up to its month, and later ones leave the node out" {
  with_server(() => {
    var (org, ids) = sample()
    expect org.report(ids.search, 37).int_at("refused") == 7
    org.skip_to("2027-04-10T12:00:00")
    expect org.report(ids.search, -30).status() == 200

    asked = [org.root, ids.research, ids.search].flat_map(node => {
      [2, 3, 4].map(month => (node, "2027-0{month}"))
    })

    before = asked.map(((node, month)) => monthly_report(org, node, month))
    for node in [ids.search, ids.ads, ids.research] { expect org.remove(node).status() == 204 }
    expect asked.map(((node, month)) => monthly_report(org, node, month)) == before

    org.skip_to("2027-05-10T12:00:00")
    expect asked.map(((node, month)) => monthly_report(org, node, month)) == before
    expect compute_rows(org, org.root, "2027-05")
      == ["Acme,organization,1,,2027-05,compute,0,0,0,0,0,0,0,0,0,0,0,0,0,0"]
    expect compute_rows(org, ids.research, "2027-05")
      == ["Research,department,2,1,2027-05,compute,0,0,0,0,0,0,0,0,0,0,0,0,0,0"]
  })
}

test "a node that takes a removed one's name has rows of its own" {
  with_server(() => {
    (org, ids) = sample()
    _ = (org.report(ids.search, 32), org.report(ids.search, -30), org.remove(ids.search))
    again = org.add(ids.research, "project", "Search")
    _ = (org.set_limit(again, 5), org.report(again, 1))
    expect compute_rows(org, ids.research, "2027-03") == [
      "Research,department,2,1,2027-03,compute,0,0,0,0,0,0,0,31,30,1,31,2,0,0",
      "Search,project,3,2,2027-03,compute,0,30,30,0,30,2,0,30,30,0,30,2,0,0",
      "Ads,project,4,2,2027-03,compute,0,0,0,0,0,0,0,0,0,0,0,0,0,0",
      "Search,project,5,2,2027-03,compute,0,1,0,1,1,0,0,1,0,1,1,0,0,0",
    ]
  })
}

test "usage that a restart has taken doesn't keep a node, though no change has saved that yet" {
  with_server(() => {
    var (org, ids) = sample()
    _ = (org.set_restarts(true), org.report(ids.search, 8), org.ask(ids.ads, 3))
    expect refusal(org.remove(ids.search)) == "409 in_use"

    org.skip_to("2027-06-10T12:00:00")
    before = [3, 4, 5, 6].map(month => monthly_report(org, org.root, "2027-0{month}"))
    expect refusal(org.remove(ids.ads)) == "409 in_use"
    expect org.remove(ids.search).status() == 204
    expect [3, 4, 5, 6].map(month => monthly_report(org, org.root, "2027-0{month}")) == before
    expect compute_rows(org, ids.search, "2027-04")
      == ["Search,project,3,2,2027-04,compute,8,0,0,0,0,0,8,0,0,0,0,0,8,8"]
  })
}

test "a removal waits for a report that's being saved at midnight, and then for its restart" {
  with_server(() => {
    var (org, ids) = sample()
    _ = org.set_restarts(true)
    org.skip_to("2027-03-31T23:00:00")
    (report, removal) =
      across_midnight("2027-04-01", () => org.report(ids.search, 5), () => org.remove(ids.search))

    expect report.status() == 200 and removal.status() == 204
    expect compute_rows(org, org.root, "2027-04")[0]
      == "Acme,organization,1,,2027-04,compute,0,0,0,0,0,0,5,0,0,0,0,0,0,5"
  })
}

test "a removal on a clock that's been set back hides none of a later month's figures" {
  with_server(() => {
    var (org, ids) = sample()
    _ = org.report(ids.search, 8)
    org.skip_to("2027-04-01T00:00:10")
    _ = org.report(ids.search, -8)

    go_to("2027-03-31T23:59:50")
    for node in [ids.search, ids.ads, ids.research] { expect org.remove(node).status() == 204 }
    expect compute_rows(org, org.root, "2027-04")[0]
      == "Acme,organization,1,,2027-04,compute,0,0,0,0,0,0,8,0,8,0,0,0,0,0"
  })
}

// ## Calls that race, or are repeated

// Returns the removal's reply, and the rival's. Either may be sent a moment ahead of the other.
fn race(org: Org, node: Int, rival: concurrent fn() -> Reply) -> (Reply, Reply) {
  (removal_delay, rival_delay) = each((0ms, 0ms), (1ms, 0ms), (0ms, 1ms))
  simulate(only: [], () => {
    tasks.all(() => after(removal_delay, () => org.remove(node)), () => after(rival_delay, rival))
  })
}

test "of a removal and a request that arrive together, just one succeeds" {
  resource = each("compute", "requests")
  with_server(() => {
    (compute, ids) = sample()
    org = compute.on(resource)
    org.set_sample_limits(ids)
    workload = org.as_new_key("workload")
    (removal, request) = race(org, ids.search, () => workload.ask(ids.search, 5))
    if removal.status() == 204 {
      expect request.status() == 404 and shown(org, ids.research, "rolled_up") == 0
    } else {
      expect refusal(removal) == "409 in_use"
      expect request.status() == 201 and shown(org, ids.research, "rolled_up") == 5
    }
  })
}

test "of a removal and a report that arrive together, just one succeeds" {
  with_server(() => {
    (org, ids) = sample()
    agent = org.as_new_key("meter")
    (removal, report) = race(org, ids.search, () => agent.report(ids.search, 5))
    if removal.status() == 204 {
      expect report.status() == 404 and stored_usage() == "0/0 0/0 0/0"
    } else {
      expect refusal(removal) == "409 in_use"
      expect report.status() == 200 and stored_usage() == "0/5 0/5 5/5 0/0"
    }
  })
}

test "of a removal and a new child that arrive together, just one succeeds" {
  with_server(() => {
    org = new_org()
    (lab, admin) = (org.add(org.root, "department", "Lab"), org.as_new_person("ann", "admin"))
    (removal, child) = race(org, lab, () => admin.try_to_add(lab, "project", "Maps"))
    listed = names(org.client.get("{org.path}/nodes"), "items")
    if removal.status() == 204 {
      expect child.status() == 404 and listed == ["Acme"]
    } else {
      expect refusal(removal) == "409 has_children"
      expect child.status() == 201 and listed == ["Acme", "Lab", "Maps"]
    }
  })
}

test "of two removals that arrive together, just one succeeds" {
  with_server(() => {
    (org, ids) = sample()
    admin = org.as_new_person("ann", "admin")
    (first, second) = race(org, ids.search, () => admin.remove(ids.search))
    expect [first.status(), second.status()].sorted() == [204, 404]
  })
}

// Adds a node, and fills Search and frees what it metered, each under a key that stays the same.
fn calls_with_keys(org: Org, ids: Ids) -> List<Reply> {
  [
    Org { ..org, client: with_key(org.client, "add") }.try_to_add(ids.research, "project", "Maps"),
    org.ask(ids.search, 5, key: "ask"),
    org.report(ids.search, 26, key: "part"),
    org.report(ids.search, 1, key: "full"),
    org.report(ids.search, -25, key: "free"),
  ]
}

test "after its node is removed, a repeat changes nothing, and all but a grant's get their first reply" {
  with_server(() => {
    (org, ids) = sample()
    first = calls_with_keys(org, ids)
    expect first.map(reply => reply.status()) == [201, 201, 200, 409, 200]
    expect org.release(first[1].int_at("id")).status() == 204
    for node in [ids.search, first[0].int_at("id")] { expect org.remove(node).status() == 204 }
    march = monthly_report(org, org.root, "2027-03")

    for at, again in calls_with_keys(org, ids) {
      if at == 1 {
        expect refusal(again) == "409 grant_closed"
      } else {
        expect again.status() == first[at].status() and again.body == first[at].body
      }
    }

    expect stored_usage() == "0/0 0/0 0/0" and monthly_report(org, org.root, "2027-03") == march
  })
}

test "a removal that's retried under its key after any fault is done whole" {
  set_time_limit(5m)
  with_server(() => {
    (org, ids) = sample()
    retrying = Org { ..org, client: with_key(org.client, "once") }
    _ = simulate(() => retrying.remove(ids.search))
    expect becomes_true(2m, () => retrying.remove(ids.search).end is :status(204))

    expect names(rollup(org, ids.research), "children") == ["Ads"]
    for resource in resources { expect stored_usage(resource) == "0/0 0/0 0/0" }
  })
}
