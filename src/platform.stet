// The platform team's accounts. A password can't be reset, so a team that loses one starts the
// service with a new name, and that account takes over.
import settings
import server/db { Tx }
import server/members { NewMember }
import server/members_sql
import ./access { Role, staff_role }
import ./accounts { accounts }

// Adds the account that ADMIN_NAME names, unless that name is taken.
pub fn add_account_from_env() {
  // The library's transaction can't read accounts' ranks. Most starts needn't read them at all.
  is_new = settings.text("ADMIN_NAME") is some(name) and members_sql.by_name(name) is none
  team = if is_new { team_account_ids() } else { List<Text>() }
  members.add_admin_from_env_with(
    "ADMIN_NAME",
    "ADMIN_PASSWORD",
    accounts,
    staff_role,
    (tx, added) => { inherit_organizations(edit tx, added, team) },
  )
}

// Anyone can make an account, so there may be too many to read at once.
fn team_account_ids() -> List<Text> {
  var ids = List<Text>(), after = ""
  loop {
    page = members_sql.list(after, limit: 1_000)
    ids.append(page.items.filter(account => account.role >= staff_role).map(account => account.id))
    after = page.next else return ids
  }
}

// Makes `added` an owner wherever one of `team` is. Their seats stay locked until the commit, so an
// owner who has just shut the team out never finds it back in.
fn inherit_organizations(edit tx: Tx, added: NewMember, team: [Text]) {
  seats = access.seats_everywhere(added)
  tx.execute("""
    insert into {seats} (tenant, who, role)
    select seat.tenant, {added.id}, seat.role from {seats} seat
    where seat.who = any({team}) and seat.role = {Role.owner}
    for share
    on conflict (tenant, who) do nothing
    """)
}
