// A subtree's rolled-up usage, for finance and for dashboards.
import error
import json { Json }
import time { YearMonth }
import server/cached
import server/db { Tx }
import server/http
import server/owned { Tenant }
import server/verbs { Verbs }
import ./access { Member }
import ./months
import ./nodes { Kind, Node }
import ./quota { Amount, Quota }
import ./trees { Resource }
import ./views { QuotasByNode, View }

pub fn add_routes(edit router: http.Router<Text>) {
  router.read("GET /orgs/:org/nodes/:node/rollup", show_rollup)
}

// `held` is the part of `own` that's in open grants.
data Usage {
  limit: Amount,
  reserve: Amount,
  own: Int,
  held: Amount,
  rolled_up: Amount,
  borrowed: Int,
  restarts_at: Text?,
}

// `usage` has an entry for each resource.
data Totals { id: Int, kind: Kind, name: Text, usage: Map<Text, Usage> }
data Rollup is Json { node: Totals, children: List<Totals> }

fn show_rollup(member: Member, node: Int) -> Rollup {
  org = access.organization_for(member, :view)
  months.read(org, (tx, now) => cached.get(edit tx, org, RollupOf { node, now }))
}

// A restart writes nothing at midnight, so the month is part of the question.
data RollupOf is Json { node: Int, now: YearMonth }

// An entry ends, on every copy of the server, as soon as a change to its organization commits.
RollupOf is cached.Question<Tenant> {
  name = "rollups"
  ttl = 10m
  fn answer(self, org: Tenant, edit tx: Tx) -> Rollup { load(edit tx, org, @node, @now) }
}

fn load(edit tx: Tx, org: Tenant, id: Int, now: YearMonth) -> Rollup {
  family = tx.all<Node>(
    "select * from {access.nodes_of(org)} where id = {id} or parent = {id} order by id"
  )
  if family.is_empty() { fail error.not_found() }

  view = views.of(edit tx, org, now)
  quotas = view.family_quotas(edit tx, id)

  // A parent's id is less than its children's, so it comes first.
  Rollup {
    node: totals(family[0], quotas, view),
    children: family[1..].map(node => totals(node, quotas, view)),
  }
}

fn totals(node: Node, quotas: QuotasByNode, view: View) -> Totals {
  id = node.id.value
  usage = Map.of(Resource.all, resource => {
    (copy resource.name, usage_of(quotas[(id, resource)], view.restarts_at(resource)))
  })

  Totals { id, kind: node.kind, name: node.name, usage }
}

fn usage_of(current: Quota, take restarts_at: Text?) -> Usage {
  Usage {
    limit: current.limit,
    reserve: current.reserve,
    own: current.own(),
    held: current.held,
    rolled_up: current.total,
    borrowed: current.borrowed(),
    restarts_at,
  }
}
