import tasks
import server/db { Db }
import server/scenarios
import server/test_db
import ./scene { rollup, sample, shown, with_server }

with scenarios

test "a rollup shows a node and each of its children" {
  with_server(() => {
    (org, ids) = sample()
    _ = (org.ask(ids.search, 22), org.report(ids.search, 3), org.report(ids.research, 4))
    totals = rollup(org, ids.research)
    expect totals.json_at("node.usage.compute")
      == `{"limit":60,"reserve":10,"own":4,"held":0,"rolled_up":29,"borrowed":0}`
    expect totals.json_at("children.0.usage.compute")
      == `{"limit":20,"reserve":0,"own":25,"held":22,"rolled_up":25,"borrowed":5}`
    expect totals.int_at("node.usage.storage.rolled_up") == 0
    expect totals.int_at("children.size") == 2 and totals.text_at("children.1.name") == "Ads"
    expect rollup(org, 99).status() == 404
  })
}

test "each kind of change shows in the next rollup" {
  with_server(() => {
    (org, ids) = sample()
    expect shown(org, org.root, "rolled_up") == 0
    grant = org.ask(ids.search, 5).int_at("id")
    expect shown(org, org.root, "rolled_up") == 5
    _ = org.report(ids.ads, 2)
    expect shown(org, org.root, "rolled_up") == 7
    _ = org.client.delete("{org.path}/grants/{grant}")
    expect shown(org, org.root, "rolled_up") == 2

    _ = org.set_limit(org.root, 101)
    expect shown(org, org.root, "limit") == 101
    _ = org.add(org.root, "project", "Maps")
    expect rollup(org, org.root).int_at("children.size") == 2
  })
}

// A write that goes around the server doesn't end an entry, which shows that there is one.
test "asking again is answered from the cache" {
  with_server(() => {
    (org, _) = sample()
    first = rollup(org, org.root).body
    with db.Pool = db.new_pool(), Db = test_db.of_scene() {
      _ = db.execute(db.unchecked("update node set name = 'Renamed' where parent is null"))
    }

    expect rollup(org, org.root).body == first
  })
}

test "a rollup that's read during a change isn't kept after it" {
  with_server(() => {
    (org, ids) = sample()
    (seen, status) = simulate(only: [], () => {
      tasks.all(() => shown(org, org.root, "rolled_up"), () => org.ask(ids.search, 5).status())
    })

    expect seen is 0 | 5 and status == 201
    expect shown(org, org.root, "rolled_up") == 5
  })
}
