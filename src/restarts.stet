// An organization's owner chooses which resources restart each month. Nothing runs at midnight: the
// next change to a tree saves its restart first, and until then views.stet works it out for reads.
import json { Json }
import sql { Row }
import time { YearMonth }
import server/db { Tx }
import server/http
import server/owned { Tenant }
import server/verbs { Verbs }
import ./access { Action, Member }
import ./history
import ./months
import ./schedule { Schedule }
import ./trees { Resource }

pub fn add_routes(edit router: http.Router<Text>) {
  router.change("PUT /orgs/:org/restarts/:resource", set_restarts)
}

data Setting is Json { monthly: Bool }

// A restart hands out more quota, as raising the organization's limit does.
fn set_restarts(member: Member, edit tx: Tx, resource: Resource, new: Setting) -> Setting {
  turn = begin_turn(edit tx, member, :size_organization, resource)
  save(edit tx, turn, new.monthly)
  new
}

// One caller's turn to change a resource, whose tree is up to date. Each write to a tree, its
// history or its schedule takes one, so all of a change's writes are made as the same member, for
// the same action and in the same month, and none can miss a restart.
pub check Turn {
  pub readonly member: Member,
  pub readonly action: Action,
  pub readonly resource: Resource,
  pub readonly month: YearMonth,
  pub readonly is_monthly: Bool,
  pub readonly restarts_at: Text?,
}

// Fails unless the member's role allows `action`, and saves the resource's restart if one is due. A
// change that's refused takes that back with it, and leaves it due.
pub fn begin_turn(edit tx: Tx, member: Member, action: Action, resource: Resource) -> Turn {
  org = access.organization_for(member, action)
  now = months.for_change(edit tx, org)
  Standing { schedule, unsaved } = standings(edit tx, org, now)[resource]
  turn = Turn {
    member,
    action,
    resource,
    month: schedule.month,
    is_monthly: schedule.is_monthly,
    restarts_at: schedule.next_restart(),
  }

  if unsaved is some(month) {
    history.record_restart(edit tx, turn, month)
    trees.restart(edit tx, turn)
    save(edit tx, turn, turn.is_monthly)
  }

  turn
}

// A resource's schedule as of now, and the month of a restart that has happened but isn't saved.
// All of the metered usage that's stored is from before that one.
pub data Standing { schedule: Schedule, unsaved: YearMonth? }

data ScheduleRow is Row { resource: Resource, schedule: Schedule }

pub fn standings(edit tx: Tx, org: Tenant, now: YearMonth) -> Map<Resource, Standing> {
  rows = tx.all<ScheduleRow>("select * from {access.schedules_of(org)}")
  Map.of(Resource.all, resource => {
    var schedule = rows.first_where(row => row.resource == resource)?.schedule
      else Schedule { is_monthly: false, month: now }
    unsaved = schedule.advance(now)
    (resource, Standing { schedule, unsaved })
  })
}

fn save(edit tx: Tx, turn: Turn, is_monthly: Bool) {
  tx.execute("""
    insert into {access.editable_schedules(turn.member, turn.action)} (resource, is_monthly, month)
    values ({turn.resource}, {is_monthly}, {turn.month})
    on conflict (org, resource) do update set is_monthly = excluded.is_monthly, month = excluded.month
    """)
}
