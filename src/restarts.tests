// Usage that starts again each month.
import json
import tasks
import server/scenarios { becomes_true, kill, move_clock, start }
import ./scene {
  Figures, Org, acme, across_midnight, figures, go_to, join, log_in, new_org, monthly_report,
  rollup, shown, with_server,
}

with scenarios

fn restarts_at(org: Org, node: Int) -> Text? {
  totals = json.parse(rollup(org, node).body)
  copy totals.at("node").at("usage").at(org.resource).at("restarts_at").opt_text()
}

test "usage and borrowing fall at midnight with no call, and a refusal says when that will be" {
  with_server(() => {
    var org = acme(reserve: 10, restarts: true)
    search = org.add_project("Search", 20)
    _ = (org.on("storage").set_limit(org.root, 100), org.on("storage").set_limit(search, 20))
    _ = (org.report(search, 30), org.on("storage").report(search, 15))

    org.skip_to("2027-03-31T23:59:30")
    refused = org.ask(search, 1, key: "once")
    expect refused.status() == 409 and refused.int_at("available") == 0
    expect refused.text_at("restarts_at") == "2027-04-01T00:00:00Z"
    expect shown(org, search, "own") == 30 and shown(org, search, "borrowed") == 10
    expect shown(org, org.root, "rolled_up") == 30

    move_clock(1m)
    below = rollup(org, search)
    expect below.json_at("node.usage.compute")
      == `{"limit":20,"reserve":0,"own":0,"held":0,"rolled_up":0,"borrowed":0,"restarts_at":"2027-05-01T00:00:00Z"}`
    expect below.json_at("node.usage.storage")
      == `{"limit":20,"reserve":0,"own":15,"held":0,"rolled_up":15,"borrowed":0}`
    above = rollup(org, org.root)
    expect above.int_at("node.usage.compute.rolled_up") == 0
    expect above.json_at("children.0") == below.json_at("node")
    expect org.ask(search, 1, key: "once").status() == 201
  })
}

test "what matters is how the setting stood when a month ended" {
  with_server(() => {
    var org = acme()
    search = org.add_project("Search", 20)
    _ = org.report(search, 8)

    org.skip_to("2027-04-10T12:00:00")
    expect org.set_restarts(true).status() == 200
    expect shown(org, search, "own") == 8 and restarts_at(org, search) == "2027-05-01T00:00:00Z"
    _ = (org.report(search, 2), org.set_restarts(false), org.set_restarts(true))
    expect shown(org, search, "own") == 10

    org.skip_to("2027-05-10T12:00:00")
    expect org.set_restarts(false).body == `{"monthly":false}`
    expect shown(org, search, "own") == 0 and restarts_at(org, search) is none
    _ = org.report(search, 4)

    org.skip_to("2027-06-10T12:00:00")
    expect shown(org, search, "own") == 4
    expect figures(org, search, "2027-04")
      == Figures { opening: 8, added: 2, closing: 10, metered: 2 }
    expect figures(org, search, "2027-05")
      == Figures { opening: 10, restarted: 10, added: 4, closing: 4, metered: 4 }
    expect figures(org, search, "2027-06") == Figures { opening: 4, closing: 4 }
  })
}

test "only an organization's own owner can make it restart" {
  with_server(() => {
    var org = acme()
    search = org.add_project("Search", 20)
    _ = org.report(search, 8)
    (other, (bo, id)) = (new_org("Other"), join("bo"))
    expect other.set_role(id, "owner").status() == 204

    for role in ["admin", "finance"] {
      expect org.as_new_person(role, role).set_restarts(true).status() == 403
    }

    for role in ["meter", "workload", "dashboard"] {
      expect org.as_new_key(role).set_restarts(true).status() == 401
    }

    expect Org { ..org, client: bo }.set_restarts(true).status() == 404
    expect org.client.put("{org.path}/restarts/compute", `{}`).status() == 400
    expect org.on("gpu").set_restarts(true).status() == 404
    expect Org { ..other, client: bo }.set_restarts(true).status() == 200

    org.skip_to("2027-04-10T12:00:00")
    expect shown(org, search, "own") == 8 and restarts_at(org, search) is none
    expect figures(org, search, "2027-04") == Figures { opening: 8, closing: 8 }
  })
}

test "what a grant holds outlasts a restart, and a report against it counts in the new month" {
  with_server(() => {
    var org = acme(restarts: true)
    search = org.add_project("Search", 20)
    grant = org.ask(search, 10).int_at("id")
    _ = (org.report(search, 4, grant), org.report(search, 3))

    org.skip_to("2027-04-10T12:00:00")
    expect shown(org, search, "own") == 6 and shown(org, search, "held") == 6
    refused = org.ask(search, 15)
    expect refused.status() == 409 and refused.int_at("available") == 14
    expect org.report(search, 8, grant).body == `{"from_grant":6,"refused":0,"own":8,"rolled_up":8}`
    expect figures(org, search, "2027-03") == Figures { added: 13, closing: 13, metered: 7 }
    expect figures(org, search, "2027-04")
      == Figures { opening: 13, restarted: 7, added: 2, closing: 8, metered: 8 }
  })
}

test "a restart shows in the month that it began, although the server was stopped for months" {
  with_server(() => {
    var org = acme(restarts: true)
    eng = org.add(org.root, "department", "Eng")
    expect org.set_limit(eng, 50).status() == 200
    search = org.add_project("Search", 20, parent: eng)
    _ = (org.report(eng, 5), org.report(search, 12))
    expect figures(org, eng, "2027-04", "rolled_up") == Figures { opening: 17, closing: 17 }

    kill()
    go_to("2027-07-10T12:00:00")
    start([])
    org.client = log_in("platform")
    expect figures(org, eng, "2027-03", "rolled_up")
      == Figures { added: 17, closing: 17, metered: 17 }
    expect figures(org, eng, "2027-04") == Figures { opening: 5, restarted: 5 }
    expect figures(org, eng, "2027-04", "rolled_up") == Figures { opening: 17, restarted: 17 }
    for month in ["2027-05", "2027-06", "2027-07"] {
      expect figures(org, eng, month) == Figures {}
        and figures(org, eng, month, "rolled_up") == Figures {}
    }

    ended = [3, 4, 5, 6].map(month => "2027-0{month}")
    before = ended.map(month => monthly_report(org, eng, month))
    expect org.report(search, 3).status() == 200
    expect ended.map(month => monthly_report(org, eng, month)) == before
    expect figures(org, eng, "2027-07", "rolled_up") == Figures { added: 3, closing: 3, metered: 3 }
    expect figures(org, eng, "2027-08", "rolled_up") == Figures { opening: 3, closing: 3 }
  })
}

test "a retry from before midnight gets its first reply, and counts nothing in the new month" {
  with_server(() => {
    var org = acme(restarts: true)
    search = org.add_project("Search", 10)
    org.skip_to("2027-03-31T23:59:30")
    (first, second) = (org.report(search, 12, key: "a"), org.report(search, 5, key: "b"))
    expect first.status() == 200 and first.int_at("refused") == 2 and second.status() == 409

    move_clock(1m)
    (again, refused) = (org.report(search, 12, key: "a"), org.report(search, 5, key: "b"))
    expect again.status() == 200 and again.body == first.body
    expect refused.status() == 409 and refused.body == second.body
    expect shown(org, search, "own") == 0
    freeing = org.report(search, -1)
    expect freeing.status() == 409 and freeing.text_at("error") == "frees_too_much"
    expect figures(org, search, "2027-03")
      == Figures { added: 10, closing: 10, metered: 10, refused: 7 }
    expect figures(org, search, "2027-04") == Figures { opening: 10, restarted: 10 }
  })
}

test "a limit can be lowered as a month's first call, since the usage has gone" {
  with_server(() => {
    var org = acme(restarts: true)
    search = org.add_project("Search", 20)
    expect org.report(search, 20).status() == 200
    expect org.set_limit(search, 5).status() == 409

    org.skip_to("2027-04-01T00:00:00")
    expect org.set_limit(search, 5).status() == 200
    refused = org.ask(search, 6)
    expect refused.status() == 409 and refused.int_at("available") == 5
  })
}

test "a month's first reports arrive at once, and the restart happens once" {
  with_server(() => {
    var org = acme("requests", restarts: true)
    search = org.add_project("Search", 50)
    expect org.report(search, 50).status() == 200

    org.skip_to("2027-04-01T00:00:00")
    replies = simulate(only: [], () => tasks.map_index(20, n => org.report(search, 7, key: "{n}")))
    accepted = replies.filter(reply => reply.status() == 200)
    expect accepted.map(reply => reply.int_at("refused")).sorted() == [0, 0, 0, 0, 0, 0, 0, 6]
    expect replies.count(reply => reply.status() == 409) == 12
    expect figures(org, search, "2027-04")
      == Figures { opening: 50, restarted: 50, added: 50, closing: 50, metered: 50, refused: 90 }
  })
}

test "a clock that's set back over midnight doesn't reopen the month or restart it again" {
  with_server(() => {
    var org = acme(restarts: true)
    search = org.add_project("Search", 20)
    _ = org.report(search, 20)
    org.skip_to("2027-04-01T00:00:10")
    expect org.report(search, 1).int_at("own") == 1
    go_to("2027-03-31T23:59:50")
    expect org.report(search, 2).int_at("own") == 3
    go_to("2027-04-01T00:00:10")
    expect org.report(search, 4).int_at("own") == 7

    expect figures(org, search, "2027-03") == Figures { added: 20, closing: 20, metered: 20 }
    expect figures(org, search, "2027-04")
      == Figures { opening: 20, restarted: 20, added: 7, closing: 7, metered: 7 }
  })
}

test "a report that's being saved at midnight is judged in the month that shows it" {
  with_server(() => {
    var org = acme(restarts: true)
    search = org.add_project("Search", 10)
    _ = org.report(search, 8)
    org.skip_to("2027-03-31T23:00:00")
    (early, late) =
      across_midnight("2027-04-01", () => org.report(search, 5), () => org.report(search, 6))

    expect early.int_at("refused") == 3 and late.int_at("own") == 6
    expect figures(org, search, "2027-03")
      == Figures { added: 10, closing: 10, metered: 10, refused: 3 }
    expect figures(org, search, "2027-04")
      == Figures { opening: 10, restarted: 10, added: 6, closing: 6, metered: 6 }
  })
}

test "the month's first rollup waits for a setting that's being saved at midnight" {
  monthly = each(true, false)
  with_server(() => {
    var org = acme(restarts: not monthly)
    search = org.add_project("Search", 10)
    _ = org.report(search, 8)
    org.skip_to("2027-03-31T23:00:00")
    (_, first) =
      across_midnight("2027-04-01", () => org.set_restarts(monthly), () => rollup(org, search))

    expect first.int_at("node.usage.compute.own") == (if monthly { 0 } else { 8 })
    expect rollup(org, search).body == first.body
  })
}

test "a month's first report is retried after any fault, and it and the restart each count once" {
  set_time_limit(5m)
  with_server(() => {
    var org = acme(restarts: true)
    search = org.add_project("Search", 10)
    _ = (org.report(search, 8), org.report(org.root, 3))
    org.skip_to("2027-04-01T00:00:00")

    // A clock that jumps back would make this a report in March, like any other.
    _ = simulate(except: [:clock_jump], () => org.report(search, 6, key: "once"))
    expect becomes_true(2m, () => org.report(search, 6, key: "once").end is :status(200))

    expect shown(org, search, "own") == 6 and shown(org, org.root, "rolled_up") == 6
    expect figures(org, org.root, "2027-04", "rolled_up")
      == Figures { opening: 11, restarted: 11, added: 6, closing: 6, metered: 6 }
  })
}
