// Which month it is, in UTC. Every copy of the server goes by the database's clock.
//
// A change can read the clock just before midnight and commit just after. So it holds a lock on its
// organization's month, and a read waits for the lock on last month before it looks at anything.
import error
import time { Date, YearMonth }
import server/db { Tx }
import server/owned { Tenant }
import server/row

// The month that a change counts in. Its organization has to be locked already. `now()` is from
// before the wait for that, so with it a release could be dated to an earlier month than its grant.
pub fn for_change(edit tx: Tx, org: Tenant) -> YearMonth {
  tx.execute("""
    select pg_advisory_xact_lock(
      hashtext({org.id}), hashtext(to_char(clock_timestamp() at time zone 'UTC', 'YYYY-MM')))
    """)

  // If midnight has passed since that, the lock is needless and does no harm.
  row.required(tx.one<Date>("select (clock_timestamp() at time zone 'UTC')::date")).year_month()
}

// Calls `look` with this month, and a snapshot that has all of the changes of earlier ones. A
// `query` route can't do that, since its snapshot is from before its handler runs.
pub fn read<T: Owned>(org: Tenant, look: fn(edit Tx, YearMonth) -> T fails error.Error) -> T {
  today = row.required(db.one<Date>("""
    select today
    from (select (now() at time zone 'UTC')::date as today) clock
    where pg_advisory_xact_lock_shared(
      hashtext({org.id}), hashtext(to_char(today - interval '1 month', 'YYYY-MM'))) is not null
    """))

  db.snapshot(tx => look(edit tx, today.year_month()))
}
