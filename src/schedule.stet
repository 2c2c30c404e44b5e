// When a resource restarts, on plain values.
import sql { Row }
import time { YearMonth }

// An organization's setting for one resource, and the month that its tree has been brought up to.
// Every change brings it up to date first, so `is_monthly` has stood since that month.
pub data Schedule is Row { is_monthly: Bool, month: YearMonth }

// Moves on to `now`, and returns the month of the restart that's due, if any. If several months
// have begun, that's the first, which left the others nothing to take. It never moves back, even if
// the clock does.
pub fn Schedule.advance(edit self, now: YearMonth) -> YearMonth? {
  claim @is_monthly == old @is_monthly
  claim number(@month) == max(number(old @month), number(now))
  claim (result is not none) == (@is_monthly and number(now) > number(old @month))
  claim if result is some(due) { number(due) == number(old @month) + 1 }

  if now <= @month { return none }
  due = month_after(@month)
  @month = now
  if @is_monthly { due } else { none }
}

// As the API writes it, which is without the milliseconds that a Moment's JSON has.
pub fn Schedule.next_restart(self) -> Text? {
  if @is_monthly { "{month_after(@month).first_day()}T00:00:00Z" } else { none }
}

fn month_after(month: YearMonth) -> YearMonth {
  month.plus_months(1) else panic("the clock is before the end of the year 9999")
}

// ## The harm that the rules are there to prevent

// Whatever the clock says, a restart never takes usage that counts in its own month or a later one,
// and no month has two. Between the two calls, usage is metered and the setting may be changed.
pub fn nothing_restarts_early_or_twice(
  edit schedule: Schedule,
  first: YearMonth,
  is_monthly: Bool,
  second: YearMonth,
) -> Bool {
  claim result

  earlier = schedule.advance(first)
  metered_in = schedule.month
  schedule.is_monthly = is_monthly
  later = schedule.advance(second) else return true
  metered_in < later <= second and (earlier is not some(due) or due < later)
}

spec fn number(month: YearMonth) -> Int { month.year * 12 + month.month }
