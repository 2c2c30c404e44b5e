// What a repeated call does, whether it comes later or at the same time as the first.
import tasks
import server/scenarios { becomes_true, hour, move_clock }
import ./scene {
  Figures, Org, acme, figures, go_to, join, refusal, sample, shown, stored_usage, with_server,
}

with scenarios

test "a refused request for a grant is judged afresh under the same key" {
  with_server(() => {
    (org, ids) = sample()
    expect org.ask(ids.search, 31, key: "once").int_at("available") == 30
    _ = org.report(ids.ads, 22)
    expect org.ask(ids.search, 31, key: "once").int_at("available") == 28

    expect org.set_limit(ids.search, 23).status() == 200
    granted = org.ask(ids.search, 31, key: "once")
    expect granted.status() == 201
    expect org.ask(ids.search, 31, key: "once").body == granted.body
    expect stored_usage() == "0/53 0/53 31/31 22/22"
  })
}

test "a report that didn't fit stays refused once there's room" {
  with_server(() => {
    (org, ids) = sample()
    _ = org.ask(ids.search, 30)
    refused = org.report(ids.search, 10, key: "once")
    expect org.set_limit(ids.search, 30).status() == 200

    again = org.report(ids.search, 10, key: "once")
    expect again.status() == 409 and again.body == refused.body
    expect stored_usage() == "0/30 0/30 30/30 0/0"
    expect org.report(ids.search, 10, key: "another").int_at("refused") == 0
  })
}

test "a report that freed too much is judged afresh, and then frees only once" {
  with_server(() => {
    (org, ids) = sample()
    expect org.report(ids.search, -2, key: "once").text_at("error") == "frees_too_much"
    _ = org.report(ids.search, 5)
    for _ in 0..2 {
      expect org.report(ids.search, -2, key: "once").int_at("own") == 3
    }

    expect stored_usage() == "0/3 0/3 3/3 0/0"
  })
}

test "two callers may use the same idempotency key" {
  with_server(() => {
    (org, ids) = sample()
    admin = org.as_new_person("ann", "admin")
    workloads = [org, admin, org.as_new_key("workload"), org.as_new_key("workload")]
    agents = [org, admin, org.as_new_key("meter"), org.as_new_key("meter")]
    for _ in 0..2 {
      expect workloads.map(caller => caller.ask(ids.search, 1, key: "a").int_at("id"))
        == [1, 2, 3, 4]
      expect agents.map(caller => caller.report(ids.ads, 2, key: "b").int_at("own")) == [2, 4, 6, 8]
    }

    expect stored_usage() == "0/12 0/12 4/4 8/8"
  })
}

test "an idempotency key is for one request, and lasts a day" {
  with_server(() => {
    (org, ids) = sample()
    agent = org.as_new_key("meter")
    expect agent.report(ids.search, 5, key: "once").int_at("own") == 5
    expect agent.report(ids.search, 6, key: "once").text_at("error") == "key_reused"
    expect agent.report(ids.ads, 5, key: "once").text_at("error") == "key_reused"

    move_clock(hour * 23 + 59m)
    expect agent.report(ids.search, 5, key: "once").int_at("own") == 5
    move_clock(2m)
    expect agent.report(ids.search, 5, key: "once").int_at("own") == 10
  })
}

test "a report needs an idempotency key" {
  with_server(() => {
    (org, ids) = sample()
    body = `{"resource":"compute","amount":1}`
    expect org.client.post("{org.path}/nodes/{ids.search}/usage", body).status() == 400
  })
}

test "a repeat of a granted request tells how its grant stands now" {
  with_server(() => {
    org = acme()
    search = org.add_project("Search", 20)
    workload = org.as_new_key("workload")
    first = workload.ask(search, 20, key: "a")
    (grant, whole) = (first.int_at("id"), workload.ask(search, 20, key: "a"))
    expect whole.status() == 201 and whole.body == first.body and whole.int_at("held") == 20

    expect org.report(search, 8, grant).status() == 200
    drawn = workload.ask(search, 20, key: "a")
    expect drawn.status() == 201 and drawn.body == first.body.replace(`"held":20`, `"held":12`)
    expect drawn.header("x-already-done") == "1"

    expect workload.release(grant).status() == 204
    expect workload.ask(search, 12, key: "b").status() == 201
    expect refusal(workload.ask(search, 20, key: "a")) == "409 grant_closed"
    expect shown(org, search, "own") == 20 and shown(org, search, "held") == 12
    expect figures(org, search, "2027-03")
      == Figures { added: 32, freed: 12, closing: 20, metered: 8 }
  })
}

test "a repeat after a restart tells what its grant still holds" {
  with_server(() => {
    var org = acme(restarts: true)
    search = org.add_project("Search", 20)
    org.skip_to("2027-03-31T23:00:00")
    first = org.ask(search, 20, key: "a")
    expect org.report(search, 8, first.int_at("id")).status() == 200

    go_to("2027-04-01T01:00:00")
    again = org.ask(search, 20, key: "a")
    expect again.status() == 201 and again.int_at("id") == first.int_at("id")
    expect again.text_at("granted_at") == first.text_at("granted_at")
    expect again.int_at("amount") == 20 and again.int_at("held") == 12

    expect shown(org, search, "own") == 12
    refused = org.ask(search, 9)
    expect refused.status() == 409 and refused.int_at("available") == 8
    expect figures(org, search, "2027-04") == Figures { opening: 20, restarted: 8, closing: 12 }
  })
}

test "a released grant's key is closed for a day, and is then granted afresh" {
  with_server(() => {
    var org = acme()
    search = org.add_project("Search", 20)
    grant = org.ask(search, 5, key: "b").int_at("id")
    expect refusal(org.ask(search, 6, key: "b")) == "409 key_reused"
    expect org.release(grant).status() == 204

    org.skip_to("2027-03-16T11:00:00")
    expect refusal(org.ask(search, 5, key: "b")) == "409 grant_closed"
    org.skip_to("2027-03-16T13:00:00")
    afresh = org.ask(search, 5, key: "b")
    expect afresh.status() == 201 and afresh.int_at("id") != grant
    expect shown(org, search, "own") == 5
  })
}

test "a grant that's used up stays closed to a repeat, even once its node is removed" {
  with_server(() => {
    org = acme()
    search = org.add_project("Search", 20)
    grant = org.ask(search, 5, key: "c").int_at("id")
    expect org.report(search, 5, grant, key: "d").status() == 200
    expect refusal(org.ask(search, 5, key: "c")) == "409 grant_closed"

    expect org.report(search, -5).status() == 200 and org.remove(search).status() == 204
    expect refusal(org.ask(search, 5, key: "c")) == "409 grant_closed"
    again = org.report(search, 5, grant, key: "d")
    expect again.status() == 200 and again.int_at("from_grant") == 5 and again.int_at("own") == 5
  })
}

test "a repeat is answered after its sender is demoted, but not once they're removed" {
  with_server(() => {
    (org, (client, id)) = (acme(), join("ann"))
    search = org.add_project("Search", 20)
    (ann, _) = (Org { ..org, client }, org.set_role(id, "admin"))
    grant = ann.ask(search, 5, key: "once").int_at("id")
    expect org.set_role(id, "finance").status() == 204
      and org.report(search, 2, grant).status() == 200
    expect ann.ask(search, 5, key: "once").int_at("held") == 3
    expect refusal(ann.ask(search, 5, key: "another")) == "403 role"

    expect org.client.delete("{org.path}/people/{id}").status() == 204
    expect refusal(ann.ask(search, 5, key: "once")) == "409 already_done"
  })
}

test "a repeat that races with its grant's release takes nothing" {
  with_server(() => {
    org = acme()
    search = org.add_project("Search", 20)
    first = org.ask(search, 5, key: "once")
    (again, released) = simulate(only: [], () => {
      tasks.all(() => org.ask(search, 5, key: "once"), () => org.release(first.int_at("id")))
    })

    expect again.body == first.body or refusal(again) == "409 grant_closed"
    expect released.status() == 204 and stored_usage() == "0/0 0/0"
  })
}

test "a request that races with its own repeat is granted once" {
  with_server(() => {
    (org, ids) = sample()
    grants = simulate(only: [], () => {
      tasks.map_index(2, _ => org.ask(ids.search, 5, key: "once").int_at("id"))
    })

    expect grants[0] == grants[1]
    expect stored_usage() == "0/5 0/5 5/5 0/0"
  })
}

test "a retry isn't granted twice, even if a reply is lost" {
  with_server(() => {
    (org, ids) = sample()
    _ = simulate(only: [:lost_reply], () => org.ask(ids.search, 5, key: "once"))
    expect org.ask(ids.search, 5, key: "once").status() == 201
    expect stored_usage() == "0/5 0/5 5/5 0/0"
  })
}

test "a report that's retried after any fault is counted once" {
  set_time_limit(5m)
  with_server(() => {
    (org, ids) = sample()
    _ = simulate(() => org.report(ids.search, 5, key: "once"))
    expect becomes_true(2m, () => org.report(ids.search, 5, key: "once").end is :status(200))
    expect stored_usage() == "0/5 0/5 5/5 0/0"
  })
}
