// Usage that starts again each month.
import tasks
import server/scenarios { Reply }
import ./scene { Org, go_to, join, log_in, new_org, with_server }

with scenarios

// An organization with a limit of 100, on 15 March 2027.
fn acme(resource: Str = "compute", reserve: Int = 0, monthly: Bool = true) -> Org {
  go_to("2027-03-15T12:00:00")
  org = new_org().on(resource)
  expect org.set_limit(org.root, 100, reserve).status() == 200
  if monthly { expect org.set_restarts(true).body == `{"monthly":true}` }
  org
}

fn add_search(org: Org, limit: Int, parent: Int? = none) -> Int {
  id = org.add(parent else org.root, "project", "Search")
  expect org.set_limit(id, limit).status() == 200
  id
}

// Moves the clock, and signs in again, since a session doesn't last that long.
fn skip_to(edit org: Org, when: Str) {
  go_to(when)
  org.client = log_in("platform")
}

// A node's figures for a month. `whose` is "own" or "rolled_up".
fn figures(org: Org, node: Int, month: Str, whose: Str = "own") -> Text {
  lines = org.client.get("{org.path}/nodes/{node}/reports/{month}").body.lines()
  row = lines.first_where(line => line.contains(",{org.resource},"))
    else panic("a report has a row for each resource")
  (columns, cells) = (lines[0].split(',').list(), row.split(',').list())
  names: List<Text> = ["opening", "restarted", "added", "freed", "closing", "metered", "refused"]
  shown = names.map(name => cells[columns.find("{whose}_{name}") else panic("there's no {name}")])
  "{shown[0]} - {shown[1]} + {shown[2]} - {shown[3]} = {shown[4]}, metered {shown[5]}, refused {shown[6]}"
}

test "a limit can be lowered as a month's first call, since the usage has gone" {
  with_server(() => {
    var org = acme()
    search = add_search(org, 20)
    expect org.report(search, 20).status() == 200
    expect org.set_limit(search, 5).status() == 409

    skip_to(edit org, "2027-04-01T00:00:00")
    expect org.set_limit(search, 5).status() == 200
    refused = org.ask(search, 6)
    expect refused.status() == 409 and refused.int_at("available") == 5
  })
}

test "a month's first reports arrive at once, and the restart happens once" {
  with_server(() => {
    var org = acme("requests")
    search = add_search(org, 50)
    expect org.report(search, 50).status() == 200

    skip_to(edit org, "2027-04-01T00:00:00")
    replies = simulate(only: [], () => tasks.map_index(20, n => org.report(search, 7, key: "{n}")))
    accepted = replies.filter(reply => reply.status() == 200)
    expect accepted.map(reply => reply.int_at("refused")).sorted() == [0, 0, 0, 0, 0, 0, 0, 6]
    expect replies.count(reply => reply.status() == 409) == 12
    expect figures(org, search, "2027-04") == "50 - 50 + 50 - 0 = 50, metered 50, refused 90"
  })
}

test "a clock that's set back over midnight doesn't reopen the month or restart it again" {
  with_server(() => {
    var org = acme()
    search = add_search(org, 20)
    _ = org.report(search, 20)
    skip_to(edit org, "2027-04-01T00:00:10")
    expect org.report(search, 1).int_at("own") == 1
    go_to("2027-03-31T23:59:50")
    expect org.report(search, 2).int_at("own") == 3
    go_to("2027-04-01T00:00:10")
    expect org.report(search, 4).int_at("own") == 7

    expect figures(org, search, "2027-03") == "0 - 0 + 20 - 0 = 20, metered 20, refused 0"
    expect figures(org, search, "2027-04") == "20 - 20 + 7 - 0 = 7, metered 7, refused 0"
  })
}
