// Finance's monthly report on a subtree, as CSV.
import csv
import error
import sql { Row }
import time { YearMonth }
import server/db { Tx }
import server/http { Response }
import server/owned { Tenant }
import server/sheets
import server/verbs { Verbs }
import ./access { Member }
import ./history { Flows }
import ./months
import ./nodes { Node }
import ./restarts
import ./trees { Resource }

pub fn add_routes(edit router: http.Router<Text>) {
  // Removed nodes have rows too, and nothing limits their number.
  router.with(http.Options { cpu: 2s }, group => {
    group.read("GET /orgs/:org/nodes/:node/reports/:month", download_report)
  })
}

// `opening` is the usage when last month ended, and `restarted` is what a restart then took away.
data Figures is Row { opening: i128 = 0, restarted: i128 = 0, flows: Flows = Flows {} }

fn Figures.plus(self, other: Figures) -> Figures {
  Figures {
    opening: @opening + other.opening,
    restarted: @restarted + other.restarted,
    flows: @flows.plus(other.flows),
  }
}

const figure_names: List<Text> = ["opening", "added", "freed", "closing", "metered", "refused"]

fn Figures.cells(self) -> List<Text> {
  Flows { added, freed, metered, refused } = @flows
  closing = @opening - @restarted + added - freed
  [@opening, added, freed, closing, metered, refused].map(figure => "{figure}")
}

// The keys are a node's id and a resource. One whose figures are all 0 may have no entry.
type FiguresByNode = Map<(Int, Resource), Figures>

fn download_report(member: Member, request: http.Request, node: Int, month: YearMonth) -> Response {
  org = access.organization_for(member, :view)
  if month.year < 1 { fail error.not_found("there was no such year") }
  (listed, own) = months.read(org, (tx, now) => {
    // A removed node is listed up to the month of its removal, so no earlier report changes.
    all = tx.all<Node>("""
      select * from {access.nodes_even_if_removed(org)}
      where removed_in is null or removed_in >= {month.first_day()} or id = {node} order by id
      """)

    found = subtree(all, node)
    if found.is_empty() { fail error.not_found() }
    (found, own_figures(edit tx, org, month, now))
  })

  sheet = request.compute(() => sheet_of(month, listed, own, roll_up(listed, own)))
  sheets.download("usage-{node}-{month}.csv", sheet)
}

// Returns `top` and its descendants. `all` has each parent before its children, and so does this.
fn subtree(all: [Node], top: Int) -> List<Node> {
  var ids = Set<Int>(), found = List<Node>()
  for node in all {
    if node.id.value == top or (node.parent is some(parent) and ids.has(parent)) {
      ids.add(node.id.value)
      found.push(node)
    }
  }

  found
}

data Stored is Row { node: Int, resource: Resource, figures: Figures }
data Metered is Row { node: Int, metered: Int }

fn own_figures(edit tx: Tx, org: Tenant, month: YearMonth, now: YearMonth) -> FiguresByNode {
  first_day = month.first_day()
  rows = tx.all<Stored>("""
    select node, resource,
      coalesce(sum(added - freed - restarted) filter (where month < {first_day}), 0) as opening,
      coalesce(sum(restarted) filter (where month = {first_day}), 0) as restarted,
      coalesce(sum(added) filter (where month = {first_day}), 0) as added,
      coalesce(sum(freed) filter (where month = {first_day}), 0) as freed,
      coalesce(sum(metered) filter (where month = {first_day}), 0) as metered,
      coalesce(sum(refused) filter (where month = {first_day}), 0) as refused
    from {access.history_of(org)} group by node, resource
    having bool_or(month = {first_day})
      or sum(added - freed - restarted) filter (where month < {first_day}) <> 0
    """)

  var own = Map.of(rows, row => ((row.node, row.resource), row.figures))

  // A restart shows in the same way whether or not a change has saved it yet.
  for resource, standing in restarts.standings(edit tx, org, now) {
    began = standing.unsaved else continue
    if month < began { continue }
    for row in tx.all<Metered>(
      "select node, metered from {access.quotas_of(org)} where resource = {resource}"
    ) {
      edit figures = own.get_or_insert((row.node, resource), Figures {})
      if month == began { figures.restarted += row.metered } else { figures.opening -= row.metered }
    }
  }

  own
}

// Going backward, each node is complete before it's added to its parent.
fn roll_up(listed: [Node], own: FiguresByNode) -> FiguresByNode {
  var totals = copy own
  for node in reverse listed {
    parent = node.parent else continue
    for resource in Resource.all {
      below = copy totals.get((node.id.value, resource)) else continue
      edit above = totals.get_or_insert((parent, resource), Figures {})
      above = above.plus(below)
    }
  }

  totals
}

fn sheet_of(
  month: YearMonth,
  listed: [Node],
  own: FiguresByNode,
  totals: FiguresByNode,
) -> csv.Writer {
  var sheet = csv.Writer.for_people(',', [:words])
  sheet.write_row(
    ["name", "kind", "node", "parent", "month", "resource"]
      + figure_names.map(name => "own_{name}")
      + figure_names.map(name => "rolled_up_{name}")
      + ["own_restarted", "rolled_up_restarted"]
  )

  for node in listed {
    id = node.id.value
    parent = if node.parent is some(above) { "{above}" } else { "" }
    for resource in Resource.all {
      alone = own.get((id, resource)) else Figures {}
      rolled_up = totals.get((id, resource)) else Figures {}
      sheet.write_row(
        [node.name, node.kind.name, "{id}", parent, "{month}", resource.name]
          + alone.cells()
          + rolled_up.cells()
          + ["{alone.restarted}", "{rolled_up.restarted}"]
      )
    }
  }

  sheet
}
