import tasks
import server/scenarios
import server/test_db
import ./scene { new_org, sample, with_server }

with scenarios

test "a refused limit names the node whose limit is too small" {
  with_server(() => {
    (org, ids) = sample()
    refused = org.set_limit(ids.search, 31)
    expect refused.status() == 409 and refused.text_at("error") == "over_allocated"
    expect refused.int_at("node.id") == ids.research and refused.text_at("node.name") == "Research"
    expect org.set_limit(org.root, 59).text_at("node.name") == "Acme"
    expect org.set_limit(ids.search, 30).status() == 200
  })
}

test "each resource has limits of its own" {
  with_server(() => {
    (org, ids) = sample()
    limits = "{org.path}/nodes/{ids.research}/limits"
    expect org.client.put("{limits}/storage", `{"limit":1}`).text_at("error") == "over_allocated"
    expect org.client.put("{limits}/coffee", `{"limit":1}`).status() == 404
  })
}

test "a limit has to be in range, and for one of the organization's nodes" {
  with_server(() => {
    (org, other) = (new_org(), new_org("Other"))
    expect org.set_limit(org.root, -1).status() == 400
    expect org.set_limit(org.root, 9_007_199_254_740_992).status() == 400
    expect org.set_limit(org.root, 9_007_199_254_740_991).status() == 200
    expect org.set_limit(other.root, 1).status() == 404
  })
}

test "two admins can't hand out the same quota at once" {
  with_server(() => {
    (org, ids) = sample()
    projects = [ids.search, ids.ads]
    statuses = tasks.map_index(2, i => org.set_limit(projects[i], 30).status())
    expect statuses.sorted() == [200, 409]
    expect test_db.rows("select count(*) from quota where usage_limit = 30") == [["1"]]
  })
}
