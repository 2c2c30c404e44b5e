// A subtree's rolled-up usage, for finance and for dashboards.
import error
import json { Json }
import sql { Row }
import time { YearMonth }
import server/cached
import server/db { Tx }
import server/http
import server/owned { Tenant }
import server/verbs { Verbs }
import ./access { Member }
import ./months
import ./nodes { Kind, Node }
import ./quota { Amount, Quota, Tree }
import ./restarts { Standing }
import ./trees { Resource }

pub fn add_routes(edit router: http.Router<Text>) {
  router.read("GET /orgs/:org/nodes/:node/rollup", show_rollup)
}

// `held` is the part of `own` that's in open grants.
data Usage {
  limit: Amount,
  reserve: Amount,
  own: Int,
  held: Amount,
  rolled_up: Amount,
  borrowed: Int,
  restarts_at: Text?,
}

// `usage` has an entry for each resource.
data Totals { id: Int, kind: Kind, name: Text, usage: Map<Text, Usage> }
data Rollup is Json { node: Totals, children: List<Totals> }

fn show_rollup(member: Member, node: Int) -> Rollup {
  org = access.organization_for(member, :view)
  months.read(org, (tx, now) => cached.get(edit tx, org, RollupOf { node, now }))
}

// A restart writes nothing at midnight, so the month is part of the question.
data RollupOf is Json { node: Int, now: YearMonth }

// An entry ends, on every copy of the server, as soon as a change to its organization commits.
RollupOf is cached.Question<Tenant> {
  name = "rollups"
  ttl = 10m
  fn answer(self, org: Tenant, edit tx: Tx) -> Rollup { load(edit tx, org, @node, @now) }
}

data Stored is Row { node: Int, resource: Resource, quota: Quota }

fn load(edit tx: Tx, org: Tenant, id: Int, now: YearMonth) -> Rollup {
  family = tx.all<Node>(
    "select * from {access.nodes_of(org)} where id = {id} or parent = {id} order by id"
  )
  if family.is_empty() { fail error.not_found() }

  var quotas = Map<(Int, Resource), Quota>()
  for row in tx.all<Stored>("select * from {access.quotas_of(org)} where {id} in (node, parent)") {
    quotas[(row.node, row.resource)] = row.quota
  }

  standings = restarts.standings(edit tx, org, now)
  for resource, standing in standings {
    if standing.unsaved is none { continue }
    for node, quota in restarted(edit tx, org, resource).nodes { quotas[(node, resource)] = quota }
  }

  // A parent's id is less than its children's, so it comes first.
  Rollup {
    node: totals(family[0], quotas, standings),
    children: family[1..].map(node => totals(node, quotas, standings)),
  }
}

// The tree as the next change will find it. Its totals depend on the grants of every node below.
fn restarted(edit tx: Tx, org: Tenant, resource: Resource) -> Tree {
  rows = tx.all<Stored>("select * from {access.quotas_of(org)} where resource = {resource}")
  var tree = Tree { nodes: Map.of(rows, row => (row.node, row.quota)) }
  tree.restart()
  tree
}

fn totals(
  node: Node,
  quotas: Map<(Int, Resource), Quota>,
  standings: Map<Resource, Standing>,
) -> Totals {
  id = node.id.value
  usage = Map.of(Resource.all, resource => {
    (copy resource.name, usage_of(quotas[(id, resource)], standings[resource]))
  })

  Totals { id, kind: node.kind, name: node.name, usage }
}

fn usage_of(stored: Quota, standing: Standing) -> Usage {
  Usage {
    limit: stored.limit,
    reserve: stored.reserve,
    own: stored.own(),
    held: stored.held,
    rolled_up: stored.total,
    borrowed: stored.borrowed(),
    restarts_at: standing.schedule.next_restart(),
  }
}
