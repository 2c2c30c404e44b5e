// What happened to each node's own usage in each month, for finance's reports.
import sql { Row }
import server/db { Tx }
import ./access { Action, Member }
import ./months
import ./trees { Resource }

// `added` and `freed` are the rises and falls of usage. `metered` is what agents reported as used,
// whether or not a grant had added it already, and `refused` is what they reported that didn't fit.
// Usage can rise and fall without end, so these can outgrow an Int.
pub data Flows is Row { added: i128 = 0, freed: i128 = 0, metered: i128 = 0, refused: i128 = 0 }

pub fn Flows.plus(self, other: Flows) -> Flows {
  Flows {
    added: @added + other.added,
    freed: @freed + other.freed,
    metered: @metered + other.metered,
    refused: @refused + other.refused,
  }
}

// Adds to this month's figures.
pub fn record(
  edit tx: Tx,
  member: Member,
  action: Action,
  node: Int,
  resource: Resource,
  flows: Flows,
) {
  month = months.for_change(edit tx, access.organization_to_change(member, action))
  tx.execute("""
    insert into {access.editable_history(member, action)}
      (resource, node, month, added, freed, metered, refused)
    values (
      {resource}, {node}, {month.first_day()},
      {flows.added}, {flows.freed}, {flows.metered}, {flows.refused})
    on conflict (org, resource, node, month) do update set
      added = monthly_usage.added + excluded.added,
      freed = monthly_usage.freed + excluded.freed,
      metered = monthly_usage.metered + excluded.metered,
      refused = monthly_usage.refused + excluded.refused
    """)
}
