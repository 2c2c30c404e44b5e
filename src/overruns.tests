// Reports of more usage than there's room for.
import server/scenarios
import ./scene { Org, new_org, with_server }

with scenarios

// An organization with a limit of 100.
fn acme(resource: Str = "compute", reserve: Int = 0) -> Org {
  org = new_org().on(resource)
  expect org.set_limit(org.root, 100, reserve).status() == 200
  org
}

fn add_project(org: Org, name: Str, limit: Int, parent: Int? = none) -> Int {
  id = org.add(parent else org.root, "project", name)
  expect org.set_limit(id, limit).status() == 200
  id
}

// One figure of a node's rollup.
fn shown(org: Org, node: Int, figure: Str) -> Int {
  org.client.get("{org.path}/nodes/{node}/rollup").int_at("node.usage.{org.resource}.{figure}")
}

// A node's own figures in this month's report.
fn month(org: Org, node: Int) -> Text {
  report = org.client.get("{org.path}/nodes/{node}/reports/2027-03").body
  row = report.lines().first_where(line => line.contains(",{org.resource},"))
    else panic("a report has a row for each resource")
  [_, added, freed, closing, metered, refused, ..] =
    row.split(',').list()[6..] else panic("a row has its figures")
  "added {added}, freed {freed}, closing {closing}, metered {metered}, refused {refused}"
}

test "a job that overruns its grant uses up the quota, so the next one is refused" {
  resource = each("compute", "storage", "requests")
  with_server(() => {
    org = acme(resource)
    search = add_project(org, "Search", 10)
    (workload, agent) = (org.as_new_key("workload"), org.as_new_key("meter"))
    grant = workload.ask(search, 10).int_at("id")
    _ = agent.report(search, 11, grant)
    expect workload.release(grant).status() == 204

    expect shown(org, search, "own") == 10
    expect workload.ask(search, 10).status() == 409
    expect month(org, search) == "added 10, freed 0, closing 10, metered 10, refused 1"
  })
}
