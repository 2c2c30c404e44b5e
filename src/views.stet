// An organization's usage as a read has to see it. Until a change saves a restart, the stored rows
// are last month's. So package.stet has reads get quotas and monthly figures from here, where they
// come out the same whether or not that's been saved.
import sql { Row }
import time { YearMonth }
import server/db { Tx }
import server/owned { Tenant }
import ./access
import ./history { Taken }
import ./quota { Quota, Tree }
import ./restarts { Standing }
import ./trees { Resource }

pub check View { org: Tenant, standings: Map<Resource, Standing> }

// `tx` and `now` come from `months.read`.
pub fn of(edit tx: Tx, org: Tenant, now: YearMonth) -> View {
  View { org, standings: restarts.standings(edit tx, org, now) }
}

pub fn View.restarts_at(self, resource: Resource) -> Text? {
  @standings[resource].schedule.next_restart()
}

// Each restart that no change has saved yet, with the month that it began.
fn View.unsaved_restarts(self) -> List<(Resource, YearMonth)> {
  @standings.filter_map((resource, standing) => (resource, try standing.unsaved))
}

// ## Quotas

// The keys are a node's id and a resource.
pub type QuotasByNode = Map<(Int, Resource), Quota>

data QuotaRow is Row { node: Int, resource: Resource, quota: Quota }

// Returns the quotas of a node and of its children, and perhaps others.
pub fn View.family_quotas(self, edit tx: Tx, id: Int) -> QuotasByNode {
  rows = tx.all<QuotaRow>("select * from {access.quotas_of(@org)} where {id} in (node, parent)")
  var quotas = Map.of(rows, row => ((row.node, row.resource), row.quota))
  for (resource, _) in @unsaved_restarts() {
    for node, quota in @restarted_tree(edit tx, resource).nodes { quotas[(node, resource)] = quota }
  }

  quotas
}

// The tree as the next change will find it. Its totals depend on the grants of every node below.
fn View.restarted_tree(self, edit tx: Tx, resource: Resource) -> Tree {
  rows = tx.all<QuotaRow>("select * from {access.quotas_of(@org)} where resource = {resource}")
  var tree = Tree { nodes: Map.of(rows, row => (row.node, row.quota)) }
  tree.restart()
  tree
}

// ## Monthly figures

// `opening` is the usage when last month ended, and `restarted` is what a restart then took away.
// The rest are the sums of the month's `history.Flows`.
pub data Figures is Row {
  opening: i128 = 0,
  restarted: i128 = 0,
  added: i128 = 0,
  freed: i128 = 0,
  metered: i128 = 0,
  refused: i128 = 0,
}

pub fn Figures.closing(self) -> i128 { @opening - @restarted + @added - @freed }

pub fn Figures.plus(self, other: Figures) -> Figures {
  Figures {
    opening: @opening + other.opening,
    restarted: @restarted + other.restarted,
    added: @added + other.added,
    freed: @freed + other.freed,
    metered: @metered + other.metered,
    refused: @refused + other.refused,
  }
}

// The keys are a node's id and a resource. One whose figures are all 0 may have no entry.
pub type FiguresByNode = Map<(Int, Resource), Figures>

data FiguresRow is Row { node: Int, resource: Resource, figures: Figures }

// Returns the month's figures for each node's own usage.
pub fn View.own_figures(self, edit tx: Tx, month: YearMonth) -> FiguresByNode {
  var own = @saved_figures(edit tx, month)
  for (resource, began) in @unsaved_restarts() {
    if month < began { continue }
    taken = history.taken_by_restart(@org, resource)
    for Taken { node, amount } in tx.all<Taken>("select * from {taken}") {
      edit figures = own.get_or_insert((node, resource), Figures {})
      if month == began { figures.restarted += amount } else { figures.opening -= amount }
    }
  }

  own
}

fn View.saved_figures(self, edit tx: Tx, month: YearMonth) -> FiguresByNode {
  first_day = month.first_day()
  rows = tx.all<FiguresRow>("""
    select node, resource,
      coalesce(sum(added - freed - restarted) filter (where month < {first_day}), 0) as opening,
      coalesce(sum(restarted) filter (where month = {first_day}), 0) as restarted,
      coalesce(sum(added) filter (where month = {first_day}), 0) as added,
      coalesce(sum(freed) filter (where month = {first_day}), 0) as freed,
      coalesce(sum(metered) filter (where month = {first_day}), 0) as metered,
      coalesce(sum(refused) filter (where month = {first_day}), 0) as refused
    from {access.history_of(@org)} group by node, resource
    having bool_or(month = {first_day})
      or sum(added - freed - restarted) filter (where month < {first_day}) <> 0
    """)

  Map.of(rows, row => ((row.node, row.resource), row.figures))
}
