// Reports of more usage than there's room for.
import json
import tasks
import server/scenarios { Reply, becomes_true }
import ./scene { Figures, acme, expect_no_room, figures, shown, with_server }

with scenarios

fn expect_counted(reply: Reply, from_grant: Int, refused: Int, ran_out: Str?, own: Int) {
  expect reply.status() == 200
  expect reply.int_at("from_grant") == from_grant and reply.int_at("refused") == refused
  expect json.parse(reply.body).at("ran_out").at("name").opt_text() == ran_out
  expect reply.int_at("own") == own
}

test "a job that overruns its grant uses up the quota, so the next one is refused" {
  resource = each("compute", "storage", "requests")
  with_server(() => {
    org = acme(resource)
    search = org.add_project("Search", 10)
    (workload, agent) = (org.as_new_key("workload"), org.as_new_key("meter"))
    grant = workload.ask(search, 10).int_at("id")
    _ = agent.report(search, 11, grant)
    expect workload.release(grant).status() == 204

    expect shown(org, search, "own") == 10
    expect workload.ask(search, 10).status() == 409
    expect figures(org, search, "2027-03")
      == Figures { added: 10, closing: 10, metered: 10, refused: 1 }
  })
}

test "a report counts as far as it fits, and a retry doesn't count the rest once there's room" {
  with_server(() => {
    org = acme()
    search = org.add_project("Search", 10)
    grant = org.ask(search, 10).int_at("id")
    first = org.report(search, 11, grant, key: "once")
    expect_counted(first, from_grant: 10, refused: 1, ran_out: "Search", own: 10)
    expect first.int_at("ran_out.id") == search and first.int_at("rolled_up") == 10

    expect org.release(grant).status() == 204
    expect shown(org, search, "own") == 10 and shown(org, search, "held") == 0
    expect_no_room(org.ask(search, 1), "Search", available: 0)
    march = Figures { added: 10, closing: 10, metered: 10, refused: 1 }
    expect figures(org, search, "2027-03") == march

    expect org.set_limit(search, 50).status() == 200
    again = org.report(search, 11, grant, key: "once")
    expect again.status() == 200 and again.body == first.body
    expect shown(org, search, "own") == 10 and figures(org, search, "2027-03") == march

    another = org.report(search, 11, grant, key: "another")
    expect_counted(another, from_grant: 0, refused: 0, ran_out: none, own: 21)
  })
}

test "a report borrows what's left of the reserve, and nothing of a sibling's limit" {
  with_server(() => {
    org = acme("storage", reserve: 10)
    (search, ads) = (org.add_project("Search", 20), org.add_project("Ads", 20))
    expect_counted(org.report(search, 28), from_grant: 0, refused: 0, ran_out: none, own: 28)
    expect_counted(org.report(search, 5), from_grant: 0, refused: 3, ran_out: "Search", own: 30)
    expect shown(org, search, "borrowed") == 10

    expect_no_room(org.report(search, 4), "Search", available: 0)
    expect figures(org, search, "2027-03")
      == Figures { added: 30, closing: 30, metered: 30, refused: 7 }
    expect_no_room(org.ask(ads, 21), "Ads", available: 20)
    expect org.ask(ads, 20).status() == 201
  })
}

test "a report stops where a node above runs out, and names that node" {
  with_server(() => {
    org = acme()
    eng = org.add(org.root, "department", "Eng")
    expect org.set_limit(eng, 30).status() == 200
    search = org.add_project("Search", 20, parent: eng)
    expect org.report(eng, 22).status() == 200

    reply = org.report(search, 12, org.ask(search, 5).int_at("id"))
    expect_counted(reply, from_grant: 5, refused: 4, ran_out: "Eng", own: 8)
    expect reply.int_at("ran_out.id") == eng and shown(org, eng, "rolled_up") == 30
    expect figures(org, search, "2027-03")
      == Figures { added: 8, closing: 8, metered: 8, refused: 4 }
  })
}

test "reports that arrive at once fill the limit exactly" {
  with_server(() => {
    org = acme("requests")
    search = org.add_project("Search", 50)
    replies = simulate(only: [], () => tasks.map_index(20, n => org.report(search, 7, key: "{n}")))

    accepted = replies.filter(reply => reply.status() == 200)
    expect accepted.map(reply => reply.int_at("refused")).sorted() == [0, 0, 0, 0, 0, 0, 0, 6]
    expect replies.count(reply => reply.status() == 409) == 12
    expect shown(org, search, "own") == 50
    expect figures(org, search, "2027-03")
      == Figures { added: 50, closing: 50, metered: 50, refused: 90 }
  })
}

test "the largest report counts as far as it fits, and a report of 0 needs no room" {
  with_server(() => {
    org = acme()
    search = org.add_project("Search", 10)
    largest = org.report(search, 9_007_199_254_740_991)
    expect_counted(
      largest,
      from_grant: 0,
      refused: 9_007_199_254_740_981,
      ran_out: "Search",
      own: 10,
    )
    expect_no_room(org.report(search, 9_007_199_254_740_991), "Search", available: 0)
    expect figures(org, search, "2027-03")
      == Figures { added: 10, closing: 10, metered: 10, refused: 18014398509481972 }
    expect_counted(org.report(search, 0), from_grant: 0, refused: 0, ran_out: none, own: 10)
  })
}

test "no part counts of a request, of a report with a wrong grant, or of one that frees too much" {
  with_server(() => {
    org = acme()
    (search, ads) = (org.add_project("Search", 10), org.add_project("Ads", 10))
    grant = org.ask(ads, 5).int_at("id")
    expect_no_room(org.ask(search, 11), "Search", available: 10)
    expect org.report(search, 11, grant).status() == 404
    freeing = org.report(search, -1)
    expect freeing.status() == 409 and freeing.text_at("error") == "frees_too_much"

    expect shown(org, search, "own") == 0
    expect figures(org, search, "2027-03") == Figures {}
    expect org.client.get("{org.path}/grants").int_at("items.0.held") == 5
  })
}

test "a report gets 409 on a full node once its grant is used up, and only what counted is freed" {
  with_server(() => {
    org = acme()
    search = org.add_project("Search", 10)
    grant = org.ask(search, 10).int_at("id")
    expect_counted(org.report(search, 9, grant), from_grant: 9, refused: 0, ran_out: none, own: 10)
    expect_counted(
      org.report(search, 3, grant),
      from_grant: 1,
      refused: 2,
      ran_out: "Search",
      own: 10,
    )
    expect_no_room(org.report(search, 3, grant), "Search", available: 0)

    expect org.report(search, -11).text_at("error") == "frees_too_much"
    expect_counted(org.report(search, -10), from_grant: 0, refused: 0, ran_out: none, own: 0)
    expect figures(org, search, "2027-03")
      == Figures { added: 10, freed: 10, metered: 10, refused: 5 }
  })
}

test "a late report on a released grant takes nothing from a newer one" {
  with_server(() => {
    org = acme()
    search = org.add_project("Search", 20)
    released = org.ask(search, 20).int_at("id")
    expect org.release(released).status() == 204 and org.ask(search, 15).status() == 201

    late = org.report(search, 20, released)
    expect_counted(late, from_grant: 0, refused: 15, ran_out: "Search", own: 20)
    expect shown(org, search, "held") == 15
    expect figures(org, search, "2027-03")
      == Figures { added: 40, freed: 20, closing: 20, metered: 5, refused: 15 }
  })
}

test "an overrun that races with its grant's release counts the same in either order" {
  with_server(() => {
    org = acme()
    search = org.add_project("Search", 10)
    grant = org.ask(search, 10).int_at("id")
    (reported, released) = simulate(
      only: [],
      () => tasks.all(() => org.report(search, 11, grant), () => org.release(grant)),
    )

    expect reported.int_at("refused") == 1 and released.status() == 204
    expect shown(org, search, "own") == 10 and shown(org, search, "held") == 0
  })
}

test "an overrun that's retried after any fault is counted once, and its rest is refused once" {
  set_time_limit(5m)
  with_server(() => {
    org = acme()
    search = org.add_project("Search", 10)
    grant = org.ask(search, 4).int_at("id")
    _ = simulate(() => org.report(search, 11, grant, key: "once"))
    expect becomes_true(2m, () => org.report(search, 11, grant, key: "once").end is :status(200))

    again = org.report(search, 11, grant, key: "once")
    expect_counted(again, from_grant: 4, refused: 1, ran_out: "Search", own: 10)
    expect figures(org, search, "2027-03")
      == Figures { added: 10, closing: 10, metered: 10, refused: 1 }
  })
}
