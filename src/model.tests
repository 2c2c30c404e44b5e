// Compares the service with a plain model of the spec. The model keeps only what was asked for,
// works out every total afresh, and allows a change exactly if the spec's rules hold after it.
// Nodes and grants go by their positions.
import codec
import json
import random
import time { YearMonth }
import server/scenarios { Reply, TestClient }
import ./scene { Org, log_in, monthly_report, new_org, refusal, resources, rollup, with_server }

with scenarios

// ## The model

const parents: List<Int?> = [none, 0, 0, 1, 1, 3, 3]

data ModelNode { limit: Int = 0, reserve: Int = 0, metered: Int = 0 }

// `key` is the idempotency key that it was asked for under, for as long as that lasts.
data ModelGrant { id: Int, node: Int, amount: Int, held: Int, key: Text? }

// There's one of these for each resource.
data Model {
  nodes: List<ModelNode> = [],
  grants: List<ModelGrant> = [],
  is_monthly: Bool = false,
  removed: Set<Int> = Set(),
}

fn Model.existing(self) -> List<Int> {
  List.filled_by(parents.size, node => node).filter(node => not @removed.has(node))
}

fn Model.children(self, node: Int) -> List<Int> {
  @existing().filter(child => parents[child] == node)
}

fn Model.held(self, node: Int) -> Int {
  @grants.filter(grant => grant.node == node).sum(grant => grant.held)
}

fn Model.own(self, node: Int) -> Int { @nodes[node].metered + @held(node) }

fn Model.rolled_up(self, node: Int) -> Int {
  @own(node) + @children(node).sum(child => @rolled_up(child))
}

fn Model.over(self, node: Int) -> Int { max(@rolled_up(node) - @nodes[node].limit, 0) }

fn Model.lends_too_much(self, node: Int) -> Bool {
  @children(node).sum(child => @over(child)) > @nodes[node].reserve
}

fn Model.hands_out_too_much(self, node: Int) -> Bool {
  @children(node).sum(child => @nodes[child].limit) + @nodes[node].reserve > @nodes[node].limit
}

fn Model.is_allowed(self) -> Bool {
  @over(0) == 0 and every at, node in @nodes {
    node.metered >= 0 and not @lends_too_much(at) and not @hands_out_too_much(at)
  }
}

// ## Its refusals

data Reason { error: Text, node: Int, available: Int? = none }

fn Model.cannot_borrow_enough(self, node: Int) -> Bool {
  if parents[node] is some(parent) { @lends_too_much(parent) } else { @over(node) > 0 }
}

// Each of these is true of a model that has just been given a limit at `node`.
fn Model.reasons_against_limit(self, node: Int) -> List<Reason> {
  var reasons = List<Reason>()
  for at in 0..@nodes.size {
    if @hands_out_too_much(at) { reasons.push(Reason { error: "over_allocated", node: at }) }
  }

  if @lends_too_much(node) { reasons.push(Reason { error: "reserve_in_use", node }) }
  if @cannot_borrow_enough(node) { reasons.push(Reason { error: "limit_in_use", node }) }
  reasons
}

// Adds usage at `node`, a unit at a time, and names the lowest of the first nodes to run out.
fn Model.first_to_run_out(self, node: Int) -> Reason {
  var grown = copy self, available = 0
  loop {
    grown.nodes[node].metered += 1
    var next: Int? = node
    while next is some(at) {
      if grown.cannot_borrow_enough(at) {
        return Reason { error: "quota_exceeded", node: at, available }
      }

      next = parents[at]
    }

    available += 1
  }
}

fn reason_in(reply: Reply, ids: [Int]) -> Reason {
  Reason {
    error: reply.text_at("error"),
    node: ids.find(reply.int_at("node.id")) else panic("the refusal names an unknown node"),
    available: json.parse(reply.body).at("available").opt_int(),
  }
}

// ## Steps

// `next` is the model as it would be if the step were allowed. If it isn't, the refusal has to give
// one of `reasons`. `reported` is how much an agent said that the node had used. A step that's
// forbidden to its sender leaves the model as it was.
data Step {
  node: Int,
  next: Model,
  reply: Reply,
  reasons: List<Reason>,
  reported: Int = 0,
  is_forbidden: Bool = false,
}

// Who reports usage, besides the owner.
data Agents { admin: TestClient, meter: TestClient }

fn add_agents(org: Org) -> Agents {
  Agents { admin: org.as_new_person("ann", "admin").client, meter: org.as_new_key("meter").client }
}

fn change_limit(edit rng: random.Rng, org: Org, ids: [Int], model: Model, node: Int) -> Step {
  var next = copy model
  limit = max(model.nodes[node].limit + rng.below(17) - 8, 0)
  next.nodes[node].limit = limit
  reply = match rng.below(4) {
    0 => org.put_limit(ids[node], json.object().put("limit", limit).finish())
    1 => org.put_limit(ids[node], "\{\"limit\":{limit},\"reserve\":null}")
    else => {
      next.nodes[node].reserve = rng.below(12)
      org.set_limit(ids[node], limit, next.nodes[node].reserve)
    }
  }

  if reply.status() == 200 {
    expect reply.int_at("limit") == limit and reply.int_at("reserve") == next.nodes[node].reserve
  }

  Step { node, next, reply, reasons: next.reasons_against_limit(node) }
}

fn ask(org: Org, ids: [Int], model: Model, node: Int, amount: Int) -> Step {
  var next = copy model
  key = codec.hex(Random.bytes(8))
  reply = org.ask(ids[node], amount, key)
  id = if reply.status() == 201 { reply.int_at("id") } else { 0 }
  next.grants.push(ModelGrant { id, node, amount, held: amount, key })
  Step { node, next, reply, reasons: [model.first_to_run_out(node)] }
}

fn Model.with_metered(self, node: Int, amount: Int, grant: Int?) -> Model {
  var next = copy self
  next.nodes[node].metered += amount
  if grant is some(at) { next.grants[at].held = max(@grants[at].held - amount, 0) }

  next
}

fn report(org: Org, ids: [Int], model: Model, node: Int, amount: Int, grant: Int? = none) -> Step {
  // A report of usage counts as far as the rules allow, and is refused if they don't allow even 1.
  var counted = amount
  while counted > 1 and not model.with_metered(node, counted, grant).is_allowed() { counted -= 1 }
  next = model.with_metered(node, counted, grant)
  reason = if amount < 0 {
    Reason { error: "frees_too_much", node }
  } else {
    model.first_to_run_out(node)
  }

  reply = org.report(ids[node], amount, grant.map(at => model.grants[at].id))
  if reply.status() == 200 {
    expect reply.int_at("from_grant") == model.held(node) - next.held(node)
    expect reply.int_at("refused") == amount - counted
    ran_out: Int? = if counted < amount { ids[reason.node] } else { none }
    expect json.parse(reply.body).at("ran_out").at("id").opt_int() == ran_out
    expect reply.int_at("own") == next.own(node)
    expect reply.int_at("rolled_up") == next.rolled_up(node)
  }

  Step { node, next, reply, reasons: [reason], reported: max(amount, 0) }
}

fn free_as_agent(agent: Org, ids: [Int], model: Model, node: Int, amount: Int) -> Step {
  if not model.is_monthly { return report(agent, ids, model, node, -amount) }
  Step {
    node,
    next: model,
    reply: agent.report(ids[node], -amount),
    reasons: [],
    is_forbidden: true,
  }
}

fn release(org: Org, model: Model, grant: Int) -> Step {
  var next = copy model
  next.grants[grant].held = 0
  ModelGrant { id, node, .. } = model.grants[grant]
  Step { node, next, reply: org.release(id), reasons: [] }
}

fn random_step(edit rng: random.Rng, org: Org, agents: Agents, ids: [Int], model: Model) -> Step {
  existing = model.existing()
  (node, amount) = (existing[rng.below(existing.size)], 1 + rng.below(12))
  match rng.below(if model.grants.is_empty() { 4 } else { 6 }) {
    0 => change_limit(edit rng, org, ids, model, node)
    1 => ask(org, ids, model, node, amount)
    2 => report(org, ids, model, node, amount)
    3 => match rng.below(3) {
      0 => report(org, ids, model, node, -amount)
      1 => free_as_agent(Org { ..org, client: agents.admin }, ids, model, node, amount)
      else => free_as_agent(Org { ..org, client: agents.meter }, ids, model, node, amount)
    }
    4 => {
      grant = rng.below(model.grants.size)
      report(org, ids, model, model.grants[grant].node, amount, grant)
    }
    else => release(org, model, rng.below(model.grants.size))
  }
}

// ## Its months

// What one step or restart did to a node's own usage of a resource, or that the node was removed.
data Entry {
  month: YearMonth,
  resource: Text,
  node: Int,
  change: Int = 0,
  metered: Int = 0,
  refused: Int = 0,
  restarted: Int = 0,
  is_removal: Bool = false,
}

// The model restarts at midnight, where the service waits for a change.
fn Model.begin_month(edit self, month: YearMonth, resource: Str, edit entries: List<Entry>) {
  for edit grant in @grants { grant.key = none }
  if not @is_monthly { return }
  for node in 0..@nodes.size {
    entries.push(Entry { month, resource, node, restarted: @nodes[node].metered })
    @nodes[node].metered = 0
  }
}

fn Model.restarts_at(self, month: YearMonth) -> Text? {
  if @is_monthly { "{try month.last_day().plus_days(1)}T00:00:00Z" } else { none }
}

fn Step.entry(self, month: YearMonth, resource: Str, was: Model) -> Entry {
  now = if @next.is_allowed() { @next } else { was }
  change = now.own(@node) - was.own(@node)
  metered = max(now.nodes[@node].metered - was.nodes[@node].metered, 0)
  Entry { month, resource, node: @node, change, metered, refused: @reported - metered }
}

fn is_under(node: Int, top: Int) -> Bool {
  node == top or (parents[node] is some(parent) and is_under(parent, top))
}

fn figures(entries: [Entry], month: YearMonth) -> Text {
  during = entries.filter(entry => entry.month == month)
  opening =
    entries.filter(entry => entry.month < month).sum(entry => entry.change - entry.restarted)
  added = during.sum(entry => max(entry.change, 0))
  freed = during.sum(entry => max(-entry.change, 0))
  closing =
    entries.filter(entry => entry.month <= month).sum(entry => entry.change - entry.restarted)
  (metered, refused) = (during.sum(entry => entry.metered), during.sum(entry => entry.refused))
  "{opening},{added},{freed},{closing},{metered},{refused}"
}

fn restarted(entries: [Entry], month: YearMonth) -> Int {
  entries.filter(entry => entry.month == month).sum(entry => entry.restarted)
}

const report_header: Str = """
  name,kind,node,parent,month,resource,own_opening,own_added,own_freed,own_closing,own_metered,own_refused,rolled_up_opening,rolled_up_added,rolled_up_freed,rolled_up_closing,rolled_up_metered,rolled_up_refused,own_restarted,rolled_up_restarted
  """

fn report_rows(ids: [Int], entries: [Entry], top: Int, month: YearMonth) -> List<Text> {
  var rows = List<Text>()
  for node, id in ids {
    if not is_under(node, top) { continue }
    was_gone = entries.any(entry => entry.is_removal and entry.node == node and entry.month < month)
    if was_gone and node != top { continue }
    described = match parents[node] {
      some(parent) => "n{node},department,{id},{ids[parent]}"
      none => "Acme,organization,{id},"
    }

    for resource in resources {
      below = entries.filter(entry => entry.resource == resource and is_under(entry.node, node))
      own = below.filter(entry => entry.node == node)
      restarts = "{restarted(own, month)},{restarted(below, month)}"
      rows.push(
        "{described},{month},{resource},{figures(own, month)},{figures(below, month)},{restarts}"
      )
    }
  }

  rows
}

// ## Comparing

// The service and a model of each resource, which are taken through the same steps and months.
data Run {
  rng: random.Rng,
  org: Org,
  agents: Agents,
  ids: List<Int>,
  models: List<Model>,
  entries: List<Entry> = [],
  month: YearMonth = YearMonth { year: 2027, month: 3 },
}

fn Run.new(seed: Int) -> Run {
  org = new_org()
  agents = add_agents(org)
  var ids: List<Int> = [org.root], model = Model {}
  for node, (limit, reserve) in [(80, 10), (50, 8), (10, 0), (25, 5), (10, 0), (8, 0), (8, 0)] {
    if parents[node] is some(parent) { ids.push(org.add(ids[parent], "department", "n{node}")) }
    for resource in resources {
      expect org.on(resource).set_limit(ids[node], limit, reserve).status() == 200
    }

    model.nodes.push(ModelNode { limit, reserve })
  }

  Run { rng: random.new(seed), org, agents, ids, models: resources.map(_ => copy model) }
}

data ListedGrant is json.Json { id: Int, node: Int, resource: Text, held: Int }

fn Run.expect_same_grants(self) {
  for at, resource in resources { expect_grants_of(@org.on(resource), @ids, @models[at]) }
}

// A workload learns what a grant holds from the list, or by repeating its request.
fn expect_grants_of(org: Org, ids: [Int], model: Model) {
  for grant in model.grants {
    again = org.ask(ids[grant.node], grant.amount, grant.key else continue)
    if grant.held == 0 {
      expect refusal(again) == "409 grant_closed"
    } else {
      expect again.status() == 201 and again.int_at("id") == grant.id
      expect again.int_at("amount") == grant.amount and again.int_at("held") == grant.held
    }
  }

  listed = org.client.get("{org.path}/grants?limit=200").json_at("items")
  open = model.grants.filter(grant => grant.held > 0).map(grant => {
    ListedGrant { id: grant.id, node: ids[grant.node], resource: org.resource, held: grant.held }
  })

  expect json.decode<List<ListedGrant>>(listed).filter(grant => grant.resource == org.resource)
    == open
}

data Usage is json.Json {
  limit: Int,
  reserve: Int,
  own: Int,
  held: Int,
  rolled_up: Int,
  borrowed: Int,
  restarts_at: Text?,
}

fn Model.usage(self, node: Int, month: YearMonth) -> Text {
  json.encode(Usage {
    limit: @nodes[node].limit,
    reserve: @nodes[node].reserve,
    own: @own(node),
    held: @held(node),
    rolled_up: @rolled_up(node),
    borrowed: @over(node),
    restarts_at: @restarts_at(month),
  })
}

fn Run.expect_same_rollups(self) {
  for node, id in @ids {
    shown = rollup(@org, id)
    if @models[0].removed.has(node) {
      expect shown.status() == 404
      continue
    }

    children = @models[0].children(node)
    expect shown.int_at("children.size") == children.size
    for at, resource in resources {
      expect shown.json_at("node.usage.{resource}") == @models[at].usage(node, @month)
      for position, child in children {
        expect shown.json_at("children.{position}.usage.{resource}")
          == @models[at].usage(child, @month)
      }
    }
  }
}

fn Run.expect_same_report(self, top: Int, month: YearMonth) {
  report = monthly_report(@org, @ids[top], "{month}")
  lines = report.lines()
  expect lines[0].ends_with(report_header)
  expect lines[1..].map(line => copy line) == report_rows(@ids, @entries, top, month)
}

fn Run.expect_same_reports_of_every_node(self, months: [YearMonth]) {
  for month in months {
    for top in 0..@ids.size { @expect_same_report(top, month) }
  }
}

// Sometimes sets whether a resource restarts. Storage is never set.
fn change_setting(edit rng: random.Rng, org: Org, edit model: Model) {
  if org.resource == "storage" or rng.below(8) != 0 { return }
  model.is_monthly = rng.below(3) != 0
  expect org.set_restarts(model.is_monthly).status() == 200
}

// Takes a random step on the service and on the model, and returns it.
fn take_step(
  edit rng: random.Rng,
  org: Org,
  agents: Agents,
  ids: [Int],
  edit model: Model,
  month: YearMonth,
) -> Step {
  step = random_step(edit rng, org, agents, ids, model)
  if step.is_forbidden {
    expect refusal(step.reply) == "403 role"
  } else if step.next.is_allowed() {
    expect step.reply.status() is 200 | 201 | 204
    model = step.next
  } else {
    expect step.reply.status() == 409 and step.reasons.has(reason_in(step.reply, ids))
    is_full = step.reply.text_at("error") == "quota_exceeded"
    expect json.parse(step.reply.body).at("restarts_at").opt_text()
      == (if is_full { model.restarts_at(month) } else { none })
  }

  step
}

// A round is a step on each resource. Returns the errors of those that were refused.
fn Run.take_round(edit self) -> List<Text> {
  var errors = List<Text>()
  for at, resource in resources {
    org = @org.on(resource)
    change_setting(edit @rng, org, edit @models[at])
    was = copy @models[at]
    step = take_step(edit @rng, org, @agents, @ids, edit @models[at], @month)
    @entries.push(step.entry(@month, resource, was))
    if step.reply.status() is 403 | 409 { errors.push(step.reply.text_at("error")) }
  }

  errors
}

// This makes no change, so the service hasn't saved the new month's restarts when it returns.
fn Run.begin_next_month(edit self) {
  @month = @month.plus_months(1) else panic("there's a next month")
  @org.skip_to("{@month.first_day()}T09:00:00")
  @agents.admin = log_in("ann")
  for at, resource in resources { @models[at].begin_month(@month, resource, edit @entries) }
}

// This many rounds are taken in each month, from March 2027.
const rounds_by_month = [30, 30, 0, 20, 0, 0, 0, 0, 0, 30, 20, 0, 20]

test "the service agrees with the model" {
  set_time_limit(5m)
  seed = each(1, 2, 3)
  with_server(() => {
    var run = Run(seed), errors = Set<Text>()
    months = YearMonth { year: 2027, month: 2 }.through(YearMonth { year: 2028, month: 4 })
    for passed, rounds in rounds_by_month {
      for round in 1..=rounds {
        errors.extend(run.take_round())
        if round % 10 != 0 { continue }
        run.expect_same_rollups()
        run.expect_same_report(0, run.month)
        run.expect_same_grants()
      }

      run.begin_next_month()
      run.expect_same_rollups()
      for shown in months[passed + 1..] { run.expect_same_report(0, shown) }
    }

    // No month has changed since it ended. The first and the last of these had no steps.
    run.expect_same_reports_of_every_node(months)

    // The steps reached every kind of refusal, and some restarts.
    expect errors.size == 6 and run.entries.any(entry => entry.restarted > 0)
  })
}

// ## Removals

// The status that a removal gets, and the error of a 400 or a 409.
fn answer_to_removal(models: [Model], node: Int) -> (Int, Text?) {
  if models[0].removed.has(node) { return (404, none) }
  if parents[node] is none { return (400, "wrong_kind") }
  if not models[0].children(node).is_empty() { return (409, "has_children") }
  if models.any(model => model.own(node) > 0) { return (409, "in_use") }
  (204, none)
}

// Tries a removal on the service and on the models, and returns their answer.
fn Run.try_removal(edit self, node: Int) -> (Int, Text?) {
  (reply, (status, error)) = (@org.remove(@ids[node]), answer_to_removal(@models, node))
  expect reply.status() == status and (error is none or error == reply.text_at("error"))
  if status == 204 {
    @entries.push(Entry { month: @month, resource: "", node, is_removal: true })
    for edit model in @models {
      model.removed.add(node)
      model.grants.retain(grant => grant.node != node)
    }
  }

  (status, error)
}

// Releases a node's open grants, and then frees what it has metered.
fn Run.wind_down(edit self, node: Int) {
  for at, resource in resources {
    while @models[at].own(node) > 0 {
      (org, model) = (@org.on(resource), copy @models[at])
      step = match model.grants.find_where(grant => grant.node == node and grant.held > 0) {
        some(grant) => release(org, model, grant)
        none => report(org, @ids, model, node, -model.nodes[node].metered)
      }

      expect step.reply.status() is 200 | 204
      @entries.push(step.entry(@month, resource, model))
      @models[at] = step.next
    }
  }
}

test "the service agrees with the model while its nodes are removed" {
  set_time_limit(5m)
  seed = each(1, 2, 3)
  with_server(() => {
    var run = Run(seed), answers = Set<(Int, Text?)>()
    months = YearMonth { year: 2027, month: 3 }.through(YearMonth { year: 2027, month: 9 })
    for _ in 1..months.size {
      for _ in 0..12 { _ = run.take_round() }
      for _ in 0..4 {
        node = run.rng.below(run.ids.size)
        if run.rng.below(3) == 0 { run.wind_down(node) }
        answers.add(run.try_removal(node))
        run.expect_same_rollups()
      }

      run.expect_same_grants()
      run.begin_next_month()

      // This removal is the month's first change.
      node = run.rng.below(run.ids.size)
      answers.add(run.try_removal(node))
      run.expect_same_rollups()
      run.expect_same_grants()
    }

    run.expect_same_reports_of_every_node(months)

    // The removals got every kind of answer.
    expect answers.size == 5
  })
}
