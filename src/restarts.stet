// An organization's owner chooses which resources restart each month. Nothing runs at midnight: the
// next change to a tree saves its restart first, and until then each read works it out.
import json { Json }
import sql { Row }
import time { YearMonth }
import server/db { Tx }
import server/http
import server/owned { Tenant }
import server/verbs { Verbs }
import ./access { Action, Member }
import ./history
import ./months
import ./schedule { Schedule }
import ./trees { Resource }

pub fn add_routes(edit router: http.Router<Text>) {
  router.change("PUT /orgs/:org/restarts/:resource", set_restarts)
}

data Setting is Json { monthly: Bool }

// A restart hands out more quota, as raising the organization's limit does.
fn set_restarts(member: Member, edit tx: Tx, resource: Resource, new: Setting) -> Setting {
  period = catch_up(edit tx, member, :size_organization, resource)
  schedule = Schedule { is_monthly: new.monthly, month: period.month }
  save(edit tx, member, :size_organization, resource, schedule)
  new
}

// A resource whose tree is up to date, and the month that a change to it is judged and counted in.
// Changing a tree or its history takes one of these, so no change can miss a restart.
pub check Period {
  pub readonly resource: Resource,
  pub readonly month: YearMonth,
  pub readonly is_monthly: Bool,
  pub readonly restarts_at: Text?,
}

// Saves the resource's restart, if one is due. A change that's refused takes that back with it, and
// leaves it due.
pub fn catch_up(edit tx: Tx, member: Member, action: Action, resource: Resource) -> Period {
  org = access.organization_for(member, action)
  now = months.for_change(edit tx, org)
  Standing { schedule, unsaved } = standings(edit tx, org, now)[resource]
  if unsaved is some(month) {
    history.record_restart(edit tx, member, action, resource, month)
    trees.restart(edit tx, member, action, resource)
    save(edit tx, member, action, resource, schedule)
  }

  Period {
    resource,
    month: schedule.month,
    is_monthly: schedule.is_monthly,
    restarts_at: schedule.next_restart(),
  }
}

// A resource's schedule as of now, and the month of a restart that has happened but isn't saved.
// All of the metered usage that's stored is from before that one.
pub data Standing { schedule: Schedule, unsaved: YearMonth? }

data Stored is Row { resource: Resource, schedule: Schedule }

pub fn standings(edit tx: Tx, org: Tenant, now: YearMonth) -> Map<Resource, Standing> {
  rows = tx.all<Stored>("select * from {access.schedules_of(org)}")
  Map.of(Resource.all, resource => {
    var schedule = rows.first_where(row => row.resource == resource)?.schedule
      else Schedule { is_monthly: false, month: now }
    unsaved = schedule.advance(now)
    (resource, Standing { schedule, unsaved })
  })
}

fn save(edit tx: Tx, member: Member, action: Action, resource: Resource, schedule: Schedule) {
  tx.execute("""
    insert into {access.editable_schedules(member, action)} (resource, is_monthly, month)
    values ({resource}, {schedule.is_monthly}, {schedule.month})
    on conflict (org, resource) do update set is_monthly = excluded.is_monthly, month = excluded.month
    """)
}
