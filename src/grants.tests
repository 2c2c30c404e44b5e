import tasks
import server/db { Db }
import server/scenarios
import server/test_db
import ./scene { acme, resources, sample, shown, stored_usage, with_key, with_server }

with scenarios

test "a grant counts at every level until it's released, once" {
  with_server(() => {
    (org, ids) = sample()
    expect org.ask(ids.ads, 3).status() == 201
    grant = org.ask(ids.search, 26).int_at("id")
    expect stored_usage() == "0/29 0/29 26/26 3/3"
    expect org.client.get("{org.path}/grants").int_at("items.size") == 2

    for _ in 0..2 {
      expect org.client.delete("{org.path}/grants/{grant}").status() == 204
    }

    expect stored_usage() == "0/3 0/3 0/0 3/3"
    expect org.client.get("{org.path}/grants").int_at("items.size") == 1
  })
}

test "a refusal names the node that ran out, and changes nothing" {
  with_server(() => {
    (org, ids) = sample()
    refused = org.ask(ids.search, 31)
    expect refused.status() == 409 and refused.text_at("error") == "quota_exceeded"
    expect refused.text_at("node.name") == "Search" and refused.int_at("available") == 30

    granted = org.ask(org.root, 95)
    expect granted.status() == 201 and granted.int_at("id") == 1
    above = org.ask(ids.search, 6)
    expect above.int_at("node.id") == org.root and above.int_at("available") == 5
    expect stored_usage() == "95/95 0/0 0/0 0/0"
  })
}

test "of the nodes that lack room, a refusal names the one with the least, and then the lowest" {
  with_server(() => {
    (org, ids) = sample()
    for (node, used, named, available) in [
      (ids.research, 30, "Search", 30),  // Search and Research each have 30 left.
      (org.root, 40, "Search", 30),      // So does Acme.
      (ids.ads, 1, "Research", 29),      // Research and Acme each have 29.
      (org.root, 1, "Acme", 28),
    ] {
      expect org.report(node, used).status() == 200
      refused = org.ask(ids.search, 99)
      expect refused.text_at("node.name") == named and refused.int_at("available") == available

      // The first of these takes all the room, which is then given back for the next row.
      (partly, wholly) = (org.report(ids.search, 99), org.report(ids.search, 99))
      expect partly.text_at("ran_out.name") == named and partly.int_at("refused") == 99 - available
      expect wholly.text_at("node.name") == named and wholly.int_at("available") == 0
      expect org.report(ids.search, -available).status() == 200
    }
  })
}

test "each resource is counted apart" {
  resource = each("storage", "requests")
  with_server(() => {
    (org, _) = sample()
    root = "{org.path}/nodes/{org.root}"
    body = json.object().put("resource", resource).put("amount", 4).finish()
    expect org.client.put("{root}/limits/{resource}", `{"limit":10}`).status() == 200
    expect with_key(org.client).post("{root}/grants", body).status() == 201
    expect with_key(org.client).post("{root}/usage", body).status() == 200
    expect with_key(org.client).post("{root}/grants", body).int_at("available") == 2

    expect org.client.get("{root}/rollup").int_at("node.usage.{resource}.rolled_up") == 8
    expect org.client.get("{root}/reports/2027-03").body.contains(",{resource},0,8,0,8,4,0,")
    expect stored_usage() == "0/0 0/0 0/0 0/0"
  })
}

test "a release gives back its own resource, and no other" {
  released = each(0..3)
  with_server(() => {
    (org, ids) = sample()
    grants = resources.map(resource => {
      org.on(resource).set_sample_limits(ids)
      org.on(resource).ask(ids.search, 5).int_at("id")
    })

    expect org.release(grants[released]).status() == 204
    open = org.client.get("{org.path}/grants")
    report = org.client.get("{org.path}/nodes/{ids.search}/reports/2027-03").body
    for at, resource in resources {
      left = if at == released { 0 } else { 5 }
      expect stored_usage(resource) == "0/{left} 0/{left} {left}/{left} 0/0"
      expect open.contains(resource) == (at != released)
      expect report.contains(",{resource},0,5,{5 - left},{left},0,0,")
    }
  })
}

test "a request needs a node, a positive amount and an idempotency key" {
  with_server(() => {
    (org, ids) = sample()
    expect org.ask(99, 1).status() == 404
    expect org.ask(ids.search, each(0, -1)).status() == 400
    body = `{"resource":"compute","amount":1}`
    expect org.client.post("{org.path}/nodes/{ids.search}/grants", body).status() == 400
  })
}

test "siblings that burst at once share one reserve" {
  with_server(() => {
    (org, ids) = sample()
    projects = [ids.search, ids.ads]
    statuses = simulate(only: [], () => tasks.map_index(2, i => org.ask(projects[i], 26).status()))
    expect statuses.sorted() == [201, 409]
    expect stored_usage().starts_with("0/26 0/26")
  })
}

// The second grant gives a second release something to take.
test "two releases at once give a grant back once" {
  with_server(() => {
    (org, ids) = sample()
    (grant, _) = (org.ask(ids.search, 5).int_at("id"), org.ask(ids.search, 7))
    statuses = simulate(only: [], () => tasks.map_index(2, _ => org.release(grant).status()))
    expect statuses == [204, 204]
    expect stored_usage() == "0/7 0/7 7/7 0/0"
  })
}

test "a first request gets 201 if it's saved, even if its key is revoked just then" {
  with_server(() => {
    org = acme()
    search = org.add_project("Search", 20)
    workload = org.as_new_key("workload")
    key = "{org.path}/keys/{org.client.get("{org.path}/keys").text_at("items.0.id")}"
    (status, _) = simulate(only: [], () => {
      tasks.all(() => workload.ask(search, 5).status(), () => org.client.delete(key))
    })

    expect (status, shown(org, search, "held")) is (201, 5) | (401, 0)
  })
}

test "the database refuses to refill a grant, or to let usage differ from its history" {
  with_server(() => {
    (org, ids) = sample()
    _ = org.report(ids.search, 1, org.ask(ids.search, 5).int_at("id"))
    with db.Pool = db.new_pool(), Db = test_db.of_scene() {
      expect db.execute(db.unchecked("update usage_grant set held = 5")) fails _
      expect db.execute(db.unchecked("update monthly_usage set added = 4")) fails _
      expect db.execute(db.unchecked("update usage_grant set held = 4")) == 1
    }
  })
}
