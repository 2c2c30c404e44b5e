import tasks
import server/scenarios
import ./scene {
  Figures, Org, acme, figures, refusal, resources, sample, shown, stored_usage, with_server,
}

with scenarios

test "reports add and free usage, within the same quota as grants" {
  with_server(() => {
    (org, ids) = sample()
    expect org.report(ids.search, 25).int_at("own") == 25
    expect org.report(ids.research, 2).int_at("rolled_up") == 27
    expect org.report(ids.search, -5).status() == 200

    expect org.report(ids.search, -21).text_at("error") == "frees_too_much"
    expect org.report(ids.search, Int.min_value()).status() == 400
    expect stored_usage() == "0/22 2/22 20/20 0/0"

    expect org.report(ids.search, 11).text_at("ran_out.name") == "Search"
    expect org.report(ids.search, 1).text_at("node.name") == "Search"
    expect stored_usage() == "0/32 2/32 30/30 0/0"
  })
}

test "usage that was granted isn't counted again when it's reported" {
  with_server(() => {
    (org, ids) = sample()
    grant = org.ask(ids.search, 10).int_at("id")
    expect org.report(ids.search, 6, grant).int_at("own") == 10

    beyond = org.report(ids.search, 7, grant)
    expect beyond.int_at("from_grant") == 4 and beyond.int_at("own") == 13

    expect org.client.delete("{org.path}/grants/{grant}").status() == 204
    expect org.report(ids.search, 1, grant).int_at("own") == 14
  })
}

test "a report can only draw on a grant of its own node" {
  with_server(() => {
    (org, ids) = sample()
    grant = org.ask(ids.search, 10).int_at("id")
    expect org.report(ids.ads, 1, grant).status() == 404
    expect org.report(ids.search, -1, grant).status() == 400
    expect stored_usage() == "0/10 0/10 10/10 0/0"
  })
}

test "a report can only draw on a grant of its own resource" {
  granted = each("compute", "storage", "requests")
  with_server(() => {
    (org, ids) = sample()
    for resource in resources { org.on(resource).set_sample_limits(ids) }
    grant = org.on(granted).ask(ids.search, 10).int_at("id")
    for other in resources.filter(resource => resource != granted) {
      // There's something held here that the report could wrongly take.
      _ = org.on(other).ask(ids.search, 7)
      expect org.on(other).report(ids.search, 4, grant).status() == 404
      expect stored_usage(other) == "0/7 0/7 7/7 0/0"
    }

    expect org.on(granted).report(ids.search, 11, grant).int_at("from_grant") == 10
    expect stored_usage(granted) == "0/11 0/11 11/11 0/0"
  })
}

test "a report that names a grant or a node that isn't the organization's changes nothing" {
  with_server(() => {
    ((org, ids), (other, other_ids)) = (sample(), sample("Other"))
    (own, foreign) = (org.ask(ids.search, 3), other.ask(other_ids.search, 5))
    for grant in [foreign.int_at("id"), 99, 0, -1, Int.min_value()] {
      expect org.report(ids.search, 1, grant).status() == 404
      expect org.report(other_ids.search, 1, grant).status() == 404
      expect org.release(grant).status() == 404
    }

    expect org.report(other_ids.search, 1).status() == 404
    expect org.report(99, 1, own.int_at("id")).status() == 404
    expect stored_usage() == "0/3 0/3 3/3 0/0 0/5 0/5 5/5 0/0"
  })
}

test "a report that races with its grant's release is counted once" {
  with_server(() => {
    (org, ids) = sample()
    grant = org.ask(ids.search, 10).int_at("id")
    (reported, released) = simulate(
      only: [],
      () => tasks.all(
        () => org.report(ids.search, 4, grant).status(),
        () => org.client.delete("{org.path}/grants/{grant}").status(),
      ),
    )
    expect reported == 200 and released == 204
    expect stored_usage() == "0/4 0/4 4/4 0/0"
  })
}

test "two reports at once take no more than their grant holds" {
  with_server(() => {
    (org, ids) = sample()
    (grant, _) = (org.ask(ids.search, 10).int_at("id"), org.ask(ids.search, 7))
    taken = simulate(only: [], () => {
      tasks.map_index(2, _ => org.report(ids.search, 6, grant).int_at("from_grant"))
    })

    expect taken.sorted() == [4, 6]
    expect stored_usage() == "0/19 0/19 19/19 0/0"
  })
}

test "only an owner can free a resource that restarts" {
  with_server(() => {
    org = acme()
    search = org.add_project("Search", 20)
    (meter, workload) = (org.as_new_key("meter"), org.as_new_key("workload"))
    expect org.set_restarts(true).status() == 200 and org.report(search, 15).status() == 200
    grant = workload.ask(search, 5).int_at("id")
    for caller in [org.as_new_person("ann", "admin"), meter] {
      for amount in [-15, -16] { expect refusal(caller.report(search, amount)) == "403 role" }
      expect refusal(caller.report(search, -1, grant)) == "403 role"
    }

    expect meter.report(search, 0).int_at("own") == 20
    expect workload.release(grant).status() == 204 and shown(org, search, "own") == 15
    expect refusal(org.report(search, -16)) == "409 frees_too_much"
    expect org.report(search, -5).int_at("own") == 10
    expect figures(org, search, "2027-03")
      == Figures { added: 20, freed: 10, closing: 10, metered: 15 }
  })
}

test "a meter's negative report gets 403 ahead of any other refusal, while its resource restarts" {
  with_server(() => {
    org = acme(restarts: true)
    (search, meter) = (org.add_project("Search", 20), org.as_new_key("meter"))
    grant = org.ask(search, 5).int_at("id")
    expect org.report(search, 10).status() == 200

    expect try_wrong_ways_to_free(meter, search, grant) == [403, 403, 403]
    expect try_wrong_ways_to_free(org, search, grant) == [400, 404, 409]
    expect org.set_restarts(false).status() == 200
    expect try_wrong_ways_to_free(meter, search, grant) == [400, 404, 409]
    expect figures(org, search, "2027-03") == Figures { added: 15, closing: 15, metered: 10 }
  })
}

// The first names a grant, the second an unknown node, and the third frees more than was metered.
fn try_wrong_ways_to_free(caller: Org, node: Int, grant: Int) -> List<Int> {
  [
    caller.report(node, -1, grant).status(),
    caller.report(99, -1).status(),
    caller.report(node, -11).status(),
  ]
}

test "a meter can free what doesn't restart, and repeat a report from before it did" {
  with_server(() => {
    org = acme()
    search = org.add_project("Search", 20)
    for node in [org.root, search] { expect org.on("storage").set_limit(node, 10).status() == 200 }
    meter = org.as_new_key("meter")
    expect meter.report(search, 10).status() == 200
    first = meter.report(search, -4, key: "e")
    expect first.status() == 200 and first.int_at("own") == 6

    expect org.set_restarts(true).status() == 200
    again = meter.report(search, -4, key: "e")
    expect again.status() == 200 and again.body == first.body
    expect refusal(meter.report(search, -4)) == "403 role"
    for amount in [10, -10] {
      expect meter.on("storage").report(search, amount).status() == 200
    }

    expect org.set_restarts(false).status() == 200
    expect meter.report(search, -4).int_at("own") == 2
  })
}

test "a meter frees nothing once the setting that it races with has been answered" {
  with_server(() => {
    org = acme()
    search = org.add_project("Search", 20)
    meter = org.as_new_key("meter")
    expect meter.report(search, 10).status() == 200
    (status, own_once_set) = simulate(only: [], () => {
      tasks.all(
        () => meter.report(search, -4).status(),
        () => {
          expect org.set_restarts(true).status() == 200
          shown(org, search, "own")
        },
      )
    })

    expect (status, own_once_set) is (200, 6) | (403, 10)
    expect shown(org, search, "own") == own_once_set
  })
}
