// What happened to each node's own usage in each month, for finance's reports.
import sql { Row }
import time { YearMonth }
import server/db { Tx }
import ./access
import ./restarts { Turn }

// `added` and `freed` are the rises and falls of usage. `metered` is what agents reported as used,
// whether or not a grant had added it already, and `refused` is what they reported that didn't fit.
// Usage can rise and fall without end, so these can outgrow an Int.
pub data Flows is Row { added: i128 = 0, freed: i128 = 0, metered: i128 = 0, refused: i128 = 0 }

pub fn Flows.plus(self, other: Flows) -> Flows {
  Flows {
    added: @added + other.added,
    freed: @freed + other.freed,
    metered: @metered + other.metered,
    refused: @refused + other.refused,
  }
}

// Adds to the figures of the month that the change was judged in.
pub fn record(edit tx: Tx, turn: Turn, node: Int, flows: Flows) {
  tx.execute("""
    insert into {access.editable_history(turn.member, turn.action)}
      (resource, node, month, added, freed, metered, refused)
    values (
      {turn.resource}, {node}, {turn.month.first_day()},
      {flows.added}, {flows.freed}, {flows.metered}, {flows.refused})
    on conflict (org, resource, node, month) do update set
      added = monthly_usage.added + excluded.added,
      freed = monthly_usage.freed + excluded.freed,
      metered = monthly_usage.metered + excluded.metered,
      refused = monthly_usage.refused + excluded.refused
    """)
}

// Notes that the restart which began `month` takes all that's metered, so call it before that goes.
pub fn record_restart(edit tx: Tx, turn: Turn, month: YearMonth) {
  quotas = access.quotas_of(access.organization_for(turn.member, turn.action))
  tx.execute("""
    insert into {access.editable_history(turn.member, turn.action)}
      (resource, node, month, added, freed, metered, refused, restarted)
    select quota.resource, quota.node, {month.first_day()}::date, 0, 0, 0, 0, quota.metered
    from {quotas} where quota.resource = {turn.resource} and quota.metered > 0
    on conflict (org, resource, node, month) do update set restarted = excluded.restarted
    """)
}
