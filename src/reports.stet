// Finance's monthly report on a subtree, as CSV.
import csv
import error
import time { YearMonth }
import server/http { Response }
import server/sheets
import server/verbs { Verbs }
import ./access { Member }
import ./months
import ./nodes { Node }
import ./trees { Resource }
import ./views { Figures, FiguresByNode }

pub fn add_routes(edit router: http.Router<Text>) {
  // Removed nodes have rows too, and nothing limits their number.
  router.with(http.Options { cpu: 2s }, group => {
    group.read("GET /orgs/:org/nodes/:node/reports/:month", download_report)
  })
}

fn download_report(member: Member, request: http.Request, node: Int, month: YearMonth) -> Response {
  org = access.organization_for(member, :view)
  if month.year < 1 { fail error.not_found("there was no such year") }
  (listed, own) = months.read(org, (tx, now) => {
    // A removed node is listed up to the month of its removal, so no earlier report changes.
    all = tx.all<Node>("""
      select * from {access.nodes_even_if_removed(org)}
      where removed_in is null or removed_in >= {month.first_day()} or id = {node} order by id
      """)

    found = subtree(all, node)
    if found.is_empty() { fail error.not_found() }
    (found, views.of(edit tx, org, now).own_figures(edit tx, month))
  })

  sheet = request.compute(() => sheet_of(month, listed, own, roll_up(listed, own)))
  sheets.download("usage-{node}-{month}.csv", sheet)
}

// Returns `top` and its descendants. `all` has each parent before its children, and so does this.
fn subtree(all: [Node], top: Int) -> List<Node> {
  var ids = Set<Int>(), found = List<Node>()
  for node in all {
    if node.id.value == top or (node.parent is some(parent) and ids.has(parent)) {
      ids.add(node.id.value)
      found.push(node)
    }
  }

  found
}

// Going backward, each node is complete before it's added to its parent.
fn roll_up(listed: [Node], own: FiguresByNode) -> FiguresByNode {
  var totals = copy own
  for node in reverse listed {
    parent = node.parent else continue
    for resource in Resource.all {
      below = copy totals.get((node.id.value, resource)) else continue
      edit above = totals.get_or_insert((parent, resource), Figures {})
      above = above.plus(below)
    }
  }

  totals
}

type Whose = own | rolled_up
type Figure = opening | restarted | added | freed | closing | metered | refused

// Each group is written for own usage, and then for rolled-up usage. Finance may read the columns
// by position, so a figure that's added later, as `restarted` was, starts a new group.
const figure_groups: List<List<Figure>> = [
  [:opening, :added, :freed, :closing, :metered, :refused],
  [:restarted],
]

const figure_columns: List<(Whose, Figure)> = figure_groups.flat_map(group => {
  Whose.all.flat_map(whose => group.map(figure => (whose, figure)))
})

fn Figure.of(self, figures: Figures) -> i128 {
  match self {
    :opening => figures.opening
    :restarted => figures.restarted
    :added => figures.added
    :freed => figures.freed
    :closing => figures.closing()
    :metered => figures.metered
    :refused => figures.refused
  }
}

fn sheet_of(
  month: YearMonth,
  listed: [Node],
  own: FiguresByNode,
  totals: FiguresByNode,
) -> csv.Writer {
  var sheet = csv.Writer.for_people(',', [:words])
  sheet.write_row(
    ["name", "kind", "node", "parent", "month", "resource"]
      + figure_columns.map(((whose, figure)) => "{whose.name}_{figure.name}")
  )

  for node in listed {
    id = node.id.value
    parent = if node.parent is some(above) { "{above}" } else { "" }
    for resource in Resource.all {
      alone = own.get((id, resource)) else Figures {}
      rolled_up = totals.get((id, resource)) else Figures {}
      cells = figure_columns.map(((whose, figure)) => {
        "{figure.of(if whose is :own { alone } else { rolled_up })}"
      })

      sheet.write_row([node.name, node.kind.name, "{id}", parent, "{month}", resource.name] + cells)
    }
  }

  sheet
}
