import tasks
import server/db { Db }
import server/scenarios
import server/test_db
import ./scene { Org, sample, with_server }

with scenarios

fn rolled_up(org: Org, node: Int) -> Int {
  org.client.get("{org.path}/nodes/{node}/rollup").int_at("node.usage.compute.rolled_up")
}

test "a rollup shows a node and each of its children" {
  with_server(() => {
    (org, ids) = sample()
    _ = (org.ask(ids.search, 22), org.report(ids.search, 3), org.report(ids.research, 4))
    shown = org.client.get("{org.path}/nodes/{ids.research}/rollup")
    expect shown.json_at("node.usage.compute")
      == `{"limit":60,"reserve":10,"own":4,"held":0,"rolled_up":29,"borrowed":0}`
    expect shown.json_at("children.0.usage.compute")
      == `{"limit":20,"reserve":0,"own":25,"held":22,"rolled_up":25,"borrowed":5}`
    expect shown.int_at("node.usage.storage.rolled_up") == 0
    expect shown.int_at("children.size") == 2 and shown.text_at("children.1.name") == "Ads"
    expect org.client.get("{org.path}/nodes/99/rollup").status() == 404
  })
}

test "each kind of change shows in the next rollup" {
  with_server(() => {
    (org, ids) = sample()
    expect rolled_up(org, org.root) == 0
    grant = org.ask(ids.search, 5).int_at("id")
    expect rolled_up(org, org.root) == 5
    _ = org.report(ids.ads, 2)
    expect rolled_up(org, org.root) == 7
    _ = org.client.delete("{org.path}/grants/{grant}")
    expect rolled_up(org, org.root) == 2

    path = "{org.path}/nodes/{org.root}/rollup"
    _ = org.set_limit(org.root, 101)
    expect org.client.get(path).int_at("node.usage.compute.limit") == 101
    _ = org.add(org.root, "project", "Maps")
    expect org.client.get(path).int_at("children.size") == 2
  })
}

// A write that goes around the server doesn't end an entry, which shows that there is one.
test "asking again is answered from the cache" {
  with_server(() => {
    (org, _) = sample()
    path = "{org.path}/nodes/{org.root}/rollup"
    first = org.client.get(path).body
    with db.Pool = db.new_pool(), Db = test_db.of_scene() {
      _ = db.execute(db.unchecked("update node set name = 'Renamed' where parent is null"))
    }

    expect org.client.get(path).body == first
  })
}

test "a rollup that's read during a change isn't kept after it" {
  with_server(() => {
    (org, ids) = sample()
    (seen, status) = simulate(only: [], () => {
      tasks.all(() => rolled_up(org, org.root), () => org.ask(ids.search, 5).status())
    })

    expect seen is 0 | 5 and status == 201
    expect rolled_up(org, org.root) == 5
  })
}
