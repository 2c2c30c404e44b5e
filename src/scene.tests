// What the scenes share. They run the real server beside an empty database, on a simulated network
// and clock.
import codec
import csv
import json
import tasks
import time
import server/db { Db, Schema }
import server/scenarios { Call, Reply, TestClient, anonymous, as_user, move_clock, served_routes }
import server/test_db
import ./database
import ./main

pub fn with_server(scene: fn()) {
  settings = ["ADMIN_NAME=platform", "ADMIN_PASSWORD={password_of("platform")}"]
  test_db.run(main.main, database.Migrations.steps, settings: settings, scene)
}

pub fn password_of(name: Str) -> Text { "{name} has a password" }

pub fn login_of(name: Str) -> Text {
  json.object().put("name", name).put("password", password_of(name)).finish()
}

pub fn log_in(name: Str) -> TestClient {
  as_user(name).with_login(anonymous().post("/login", login_of(name)))
}

// Returns a client for a new account, and its id.
pub fn join(name: Str) -> (TestClient, Text) {
  joined = anonymous().post("/join", login_of(name))
  (as_user(name).with_login(joined), joined.text_at("id"))
}

pub const resources: List<Text> = ["compute", "storage", "requests"]

// An organization, who its methods act as, and on which resource. At first they act as its owner.
pub data Org { path: Text, root: Int, client: TestClient, resource: Text = "compute" }

pub fn Org.on(self, resource: Str) -> Org { Org { ..self, resource } }

pub fn new_org(name: Str = "Acme") -> Org { new_org_of(log_in("platform"), name) }

pub fn new_org_of(owner: TestClient, name: Str) -> Org {
  added = owner.post("/orgs", json.object().put("name", name).finish())
  Org { path: "/orgs/{added.text_at("org")}", root: added.int_at("id"), client: owner }
}

pub fn Org.try_to_add(self, parent: Int, kind: Str, name: Str) -> Reply {
  body = json.object().put("parent", parent).put("kind", kind).put("name", name).finish()
  @client.post("{@path}/nodes", body)
}

pub fn Org.add(self, parent: Int, kind: Str, name: Str) -> Int {
  @try_to_add(parent, kind, name).int_at("id")
}

pub fn Org.remove(self, node: Int) -> Reply { @client.delete("{@path}/nodes/{node}") }

pub fn Org.set_limit(self, node: Int, limit: Int, reserve: Int = 0) -> Reply {
  @put_limit(node, json.object().put("limit", limit).put("reserve", reserve).finish())
}

pub fn Org.put_limit(self, node: Int, body: Str) -> Reply {
  @client.put("{@path}/nodes/{node}/limits/{@resource}", body)
}

pub fn Org.set_restarts(self, monthly: Bool) -> Reply {
  @client.put("{@path}/restarts/{@resource}", json.object().put("monthly", monthly).finish())
}

// ## The two set-ups
// A scene that needs a department starts from `sample`. One that chooses its own projects and
// limits starts from `acme`.

// An organization with a limit of 100 and no children, on 15 March 2027 at 12:00.
pub fn acme(resource: Str = "compute", reserve: Int = 0, restarts: Bool = false) -> Org {
  go_to("2027-03-15T12:00:00")
  org = new_org().on(resource)
  expect org.set_limit(org.root, 100, reserve).status() == 200
  if restarts { expect org.set_restarts(true).body == `{"monthly":true}` }
  org
}

// Adds it under the root, unless `parent` is given.
pub fn Org.add_project(self, name: Str, limit: Int, parent: Int? = none) -> Int {
  id = @add(parent else @root, "project", name)
  expect @set_limit(id, limit).status() == 200
  id
}

pub data Ids { research: Int, search: Int, ads: Int }

// The organization has 100 of compute. Its department Research has 60, of which 10 is reserve, and
// the projects Search and Ads under that have 20 each.
pub fn sample(name: Str = "Acme") -> (Org, Ids) {
  org = new_org(name)
  ids = org.add_sample_nodes()
  (org, ids)
}

pub fn Org.add_sample_nodes(self) -> Ids {
  research = @add(@root, "department", "Research")
  (search, ads) = (@add(research, "project", "Search"), @add(research, "project", "Ads"))
  ids = Ids { research, search, ads }
  @set_sample_limits(ids)
  ids
}

pub fn Org.set_sample_limits(self, ids: Ids) {
  for (node, limit, reserve) in [
    (@root, 100, 0),
    (ids.research, 60, 10),
    (ids.search, 20, 0),
    (ids.ads, 20, 0),
  ] {
    expect @set_limit(node, limit, reserve).status() == 200
  }
}

// ## Usage

pub fn with_key(client: TestClient, key: Str? = none) -> TestClient {
  client.with_header("idempotency-key", key else codec.hex(Random.bytes(8)))
}

pub fn Org.ask(self, node: Int, amount: Int, key: Str? = none) -> Reply {
  body = json.object().put("resource", @resource).put("amount", amount).finish()
  with_key(@client, key).post("{@path}/nodes/{node}/grants", body)
}

pub fn Org.release(self, grant: Int) -> Reply { @client.delete("{@path}/grants/{grant}") }

pub fn Org.report(self, node: Int, amount: Int, grant: Int? = none, key: Str? = none) -> Reply {
  body = json.object().put("resource", @resource).put("amount", amount).put("grant", grant).finish()
  with_key(@client, key).post("{@path}/nodes/{node}/usage", body)
}

// ## Reading it back

pub fn rollup(org: Org, node: Int) -> Reply { org.client.get("{org.path}/nodes/{node}/rollup") }

// One figure of a node's rollup.
pub fn shown(org: Org, node: Int, figure: Str) -> Int {
  rollup(org, node).int_at("node.usage.{org.resource}.{figure}")
}

// `month` is written as 2027-03.
pub fn monthly_report(org: Org, node: Int, month: Str) -> Text {
  report = org.client.get("{org.path}/nodes/{node}/reports/{month}")
  expect report.status() == 200
  copy report.body
}

// A monthly report's rows for compute, just as they're written.
pub fn compute_rows(org: Org, node: Int, month: Str) -> List<Text> {
  monthly_report(org, node, month)
    .lines()
    .filter(row => row.contains(",compute,"))
    .map(row => copy row)
}

// A scene leaves out those that it expects to be 0.
pub data Figures {
  opening: Int = 0,
  restarted: Int = 0,
  added: Int = 0,
  freed: Int = 0,
  closing: Int = 0,
  metered: Int = 0,
  refused: Int = 0,
}

// A node's figures in its monthly report. `whose` is "own" or "rolled_up".
pub fn figures(org: Org, node: Int, month: Str, whose: Str = "own") -> Figures {
  report = monthly_report(org, node, month)
  var rows = csv.named_reader(report, ',')
  while rows.next() {
    if rows.get("node") != "{node}" or rows.get("resource") != org.resource { continue }
    return Figures {
      opening: number_in(rows, "{whose}_opening"),
      restarted: number_in(rows, "{whose}_restarted"),
      added: number_in(rows, "{whose}_added"),
      freed: number_in(rows, "{whose}_freed"),
      closing: number_in(rows, "{whose}_closing"),
      metered: number_in(rows, "{whose}_metered"),
      refused: number_in(rows, "{whose}_refused"),
    }
  }

  panic("a report has a row for each resource of its node")
}

fn number_in(rows: csv.Reader, column: Str) -> Int {
  rows.get(column)?.to_int() else panic("there's no number in {column}")
}

pub fn refusal(reply: Reply) -> Text { "{reply.status()} {reply.text_at("error")}" }

pub fn expect_no_room(reply: Reply, node: Str, available: Int) {
  expect reply.status() == 409 and reply.text_at("error") == "quota_exceeded"
  expect reply.text_at("node.name") == node and reply.int_at("available") == available
}

// Each node's own and rolled-up usage as the database has them, in the order they were added.
pub fn stored_usage(resource: Str = "compute") -> Text {
  test_db.rows("""
    select string_agg((metered + held) || '/' || total, ' ' order by node)
    from quota where resource = {resource}
    """)[0][0]
    else panic("there are no nodes")
}

// ## People and keys

pub fn Org.set_role(self, id: Str, role: Str) -> Reply {
  @client.put("{@path}/people/{id}", json.object().put("role", role).finish())
}

pub fn Org.as_new_person(self, name: Str, role: Str) -> Org {
  (client, id) = join(name)
  expect @set_role(id, role).status() == 204
  Org { ..self, client }
}

pub fn Org.add_key(self, role: Str, password_from: Str = "platform") -> Reply {
  body =
    json.object().put("label", role).put("role", role).put("password", password_of(password_from))
  @client.post("{@path}/keys", body.finish())
}

pub fn Org.as_new_key(self, role: Str, password_from: Str = "platform") -> Org {
  key = @add_key(role, password_from).text_at("key")
  Org {
    ..self,
    client: as_user("{password_from}_{role}").with_header("authorization", "Bearer {key}"),
  }
}

// ## Time

// Moves the clock to a time in UTC, such as "2027-03-31T23:59:30".
pub fn go_to(when: Str) {
  move_clock((time.parse("{when}Z") else panic("that isn't a time")) - Clock.now())
}

// Like `go_to`, and then signs in again as the owner, since a session doesn't last that long.
pub fn Org.skip_to(edit self, when: Str) {
  go_to(when)
  @client = log_in("platform")
}

// Sends `early` just before the midnight that begins `day`, and holds it up as it saves. Sends
// `late` just after midnight, and then lets `early` go on.
pub fn across_midnight(
  day: Str,
  early: concurrent fn() -> Reply,
  late: concurrent fn() -> Reply,
) -> (Reply, Reply) {
  go_to("{day}T00:00:00")
  move_clock(-1s)
  (_, first, second) =
    tasks.all(() => hold_up_saves(2s), () => after(500ms, early), () => after(1500ms, late))
  (first, second)
}

// A transaction can't sleep, so this passes the time with calls to the database.
fn hold_up_saves(length: Duration) {
  end = Clock.now() + length
  with db.Pool = db.new_pool(), Db = test_db.of_scene() {
    db.transaction(tx => {
      while Clock.now() < end {
        _ = tx.execute_and_count(
          db.unchecked("lock table monthly_usage, restart_schedule in share mode")
        )
      }
    })
  }
}

pub fn after(delay: Duration, send: fn() -> Reply) -> Reply {
  _ = tasks.sleep(delay)
  send()
}

// ## Routes

// The server's routes that none of `calls` is for.
pub fn untried_routes(calls: [Call]) -> List<Text> {
  served_routes()
    .filter(((method, pattern)) => {
      not calls.any(call => call.method == method and fits_pattern(call.path, pattern))
    })
    .map(((method, pattern)) => "{method} {pattern}")
}

fn fits_pattern(path: Str, pattern: Str) -> Bool {
  (parts, wanted) = (path.split('/').list(), pattern.split('/').list())
  parts.size == wanted.size
    and every at, part in wanted { part.starts_with(":") or part == parts[at] }
}
