// What happened to each node's own usage in each month, for finance's reports.
import sql { Row }
import time { YearMonth }
import server/db { Tx }
import server/owned { Tenant }
import ./access
import ./restarts { Turn }
import ./trees { Resource }

// `added` and `freed` are the rises and falls of usage. `metered` is what agents reported as used,
// whether or not a grant had added it already, and `refused` is what they reported that didn't fit.
// Usage can rise and fall without end, so these can outgrow an Int.
pub data Flows { added: i128 = 0, freed: i128 = 0, metered: i128 = 0, refused: i128 = 0 }

// Adds to the figures of the month that the change was judged in.
pub fn record(edit tx: Tx, turn: Turn, node: Int, flows: Flows) {
  tx.execute("""
    insert into {access.editable_history(turn.member, turn.action)}
      (resource, node, month, added, freed, metered, refused)
    values (
      {turn.resource}, {node}, {turn.month.first_day()},
      {flows.added}, {flows.freed}, {flows.metered}, {flows.refused})
    on conflict (org, resource, node, month) do update set
      added = monthly_usage.added + excluded.added,
      freed = monthly_usage.freed + excluded.freed,
      metered = monthly_usage.metered + excluded.metered,
      refused = monthly_usage.refused + excluded.refused
    """)
}

pub data Taken is Row { node: Int, amount: Int }

// What a restart that isn't saved yet takes from each node, which is all that's metered.
pub fn taken_by_restart(org: Tenant, resource: Resource) -> sql.Rows<Taken> {
  """
    select node, metered as amount from {access.quotas_of(org)}
    where resource = {resource} and metered > 0
    """
}

// Notes what the restart which began `month` takes, so call it before the tree is restarted.
pub fn record_restart(edit tx: Tx, turn: Turn, month: YearMonth) {
  taken = taken_by_restart(access.organization_for(turn.member, turn.action), turn.resource)
  tx.execute("""
    insert into {access.editable_history(turn.member, turn.action)}
      (resource, node, month, added, freed, metered, refused, restarted)
    select {turn.resource}::text, taken.node, {month.first_day()}::date, 0, 0, 0, 0, taken.amount
    from {taken} taken
    on conflict (org, resource, node, month) do update set restarted = excluded.restarted
    """)
}
