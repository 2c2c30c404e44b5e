import tasks
import server/scenarios
import server/test_db
import ./scene { acme, expect_no_room, new_org, refusal, sample, shown, with_server }

with scenarios

test "a refused limit names the node whose limit is too small" {
  with_server(() => {
    (org, ids) = sample()
    refused = org.set_limit(ids.search, 31)
    expect refused.status() == 409 and refused.text_at("error") == "over_allocated"
    expect refused.int_at("node.id") == ids.research and refused.text_at("node.name") == "Research"
    expect org.set_limit(org.root, 59).text_at("node.name") == "Acme"
    expect org.set_limit(ids.search, 30).status() == 200
  })
}

test "each resource has limits of its own" {
  with_server(() => {
    (org, ids) = sample()
    limits = "{org.path}/nodes/{ids.research}/limits"
    expect org.client.put("{limits}/storage", `{"limit":1}`).text_at("error") == "over_allocated"
    expect org.client.put("{limits}/coffee", `{"limit":1}`).status() == 404
  })
}

test "a limit has to be in range, and for one of the organization's nodes" {
  with_server(() => {
    (org, other) = (new_org(), new_org("Other"))
    expect org.set_limit(org.root, -1).status() == 400
    expect org.set_limit(org.root, 9_007_199_254_740_992).status() == 400
    expect org.set_limit(org.root, 9_007_199_254_740_991).status() == 200
    expect org.set_limit(other.root, 1).status() == 404
  })
}

test "a change of limit that gives no reserve is judged with the one that the node has" {
  with_server(() => {
    org = acme()
    search = org.add_project("Search", 20)
    expect org.set_limit(org.root, 100, 30).status() == 200
    expect org.put_limit(org.root, `{"limit":200}`).body == `{"limit":200,"reserve":30}`
    grant = org.ask(search, 25).int_at("id")
    expect shown(org, search, "borrowed") == 5

    expect refusal(org.put_limit(org.root, `{"limit":49}`)) == "409 over_allocated"
    expect org.put_limit(org.root, `{"limit":50,"reserve":null}`).body
      == `{"limit":50,"reserve":30}`
    expect refusal(org.set_limit(org.root, 50, 0)) == "409 reserve_in_use"
    expect org.release(grant).status() == 204
    expect org.set_limit(org.root, 50, 0).body == `{"limit":50,"reserve":0}`
  })
}

test "the reserve that's kept is that resource's, whoever sets the limit" {
  with_server(() => {
    org = acme()
    _ = org.add_project("Search", 20)
    expect org.set_limit(org.root, 100, 30).status() == 200
    expect org.on("storage").put_limit(org.root, `{"limit":40}`).body == `{"limit":40,"reserve":0}`

    admin = org.as_new_person("ann", "admin")
    expect admin.put_limit(org.root, `{"limit":100}`).body == `{"limit":100,"reserve":30}`
    expect refusal(admin.put_limit(org.root, `{"limit":101}`)) == "403 role"
  })
}

test "raising a borrower's limit gives the reserve back, for a project with no limit to borrow" {
  with_server(() => {
    org = acme(reserve: 10)
    search = org.add_project("Search", 20)
    expect org.ask(search, 30).status() == 201
    ads = org.add(org.root, "project", "Ads")
    expect_no_room(org.ask(ads, 1), "Ads", available: 0)

    expect org.put_limit(search, `{"limit":26}`).status() == 200
    expect shown(org, search, "borrowed") == 4
    expect_no_room(org.ask(ads, 7), "Ads", available: 6)
    expect org.ask(ads, 6).status() == 201 and shown(org, ads, "borrowed") == 6
  })
}

test "a refused limit says which rule it breaks, and over_allocated if it breaks two" {
  with_server(() => {
    org = acme(reserve: 10)
    search = org.add_project("Search", 20)
    expect org.ask(search, 30).status() == 201
    for (node, body, expected, named) in [
      (org.root, `{"limit":24,"reserve":5}`, "409 over_allocated", "Acme"),
      (org.root, `{"limit":25,"reserve":5}`, "409 reserve_in_use", "Acme"),
      (org.root, `{"limit":29,"reserve":10}`, "409 over_allocated", "Acme"),
      (search, `{"limit":19}`, "409 limit_in_use", "Search"),
    ] {
      refused = org.put_limit(node, body)
      expect refusal(refused) == expected and refused.text_at("node.name") == named
    }

    expect org.put_limit(org.root, `{"limit":30,"reserve":10}`).status() == 200
  })
}

test "two admins can't hand out the same quota at once" {
  with_server(() => {
    (org, ids) = sample()
    projects = [ids.search, ids.ads]
    statuses = tasks.map_index(2, i => org.set_limit(projects[i], 30).status())
    expect statuses.sorted() == [200, 409]
    expect test_db.rows("select count(*) from quota where usage_limit = 30") == [["1"]]
  })
}
