// Who is calling, and which rows they may reach. A statement takes each table from one of these
// functions, and the library adds the organization's condition, so a handler can't forget it.
import error
import json { Json }
import sql { Row }
import server/api_keys_sql
import server/auth
import server/db { Tx }
import server/http { SignedIn }
import server/members { NewMember }
import server/members_sql
import server/owned { Tenant }
import server/row_ids
import server/tables { Admits }
import server/verbs
import ./accounts

pub fn sign_in(request: http.SignInRequest) -> auth.SignIn<Text> {
  match members_sql.identify_caller(request, accounts.accounts) {
    :unknown => api_keys_sql.by_api_key(request.bearer(), members_sql.account_of)
    session => session
  }
}

// A key works only on the routes that are under these options.
pub const keys_too = http.Options { caller_kinds: ["_", "key"] }

// ## Callers

// The rank of the platform team's accounts, which may create organizations.
pub const staff_role = 1
pub type Staff = verbs.HasRole<Text, staff_role>

// What a person or a key is in one organization. A role that makes keys comes after the keys'
// roles.
pub table Role | is_for_keys: Bool {
  dashboard    | true
  workload     | true
  meter        | true
  finance      | false
  admin        | false
  owner        | false
}

pub Role is Json
pub Role is Row

pub type Action =
  | view  // rollups and reports
  | ask   // for a grant
  | meter
  | manage             // nodes, limits, people, keys and others' grants
  | size_organization  // by changing the root's limit, or what restarts
  | free_allowance     // by a negative report of a resource that restarts
  | manage_owners

table may(role: Role, action: Action) -> Bool {
  :owner                 | _                                    => true
  _                      | :size_organization or :manage_owners => false
  _                      | :free_allowance                      => false
  :admin                 | _                                    => true
  :workload              | :ask                                 => true
  :meter                 | :meter                               => true
  :finance or :dashboard | :view                                => true
  _                      | _                                    => false
}

// A key that leaks can't change limits or let anyone in. Below an admin, nobody who gets rollups
// and reports can change usage. Only an owner can enlarge the organization, give back what it has
// spent of a month's allowance, or make an owner.
claim every role: Role, action: Action {
  if may(role, action) {
    (not role.is_for_keys or action is :view | :ask | :meter)
      and (role is :owner | :admin or may(role, :view) == (action is :view))
      and (role is :owner or action is not :size_organization | :free_allowance | :manage_owners)
  }
}

// Below an admin, nobody can make room for themselves, by raising a limit or by reporting that
// usage was freed.
claim every role: Role {
  role is :owner | :admin or not (may(role, :manage) or (may(role, :ask) and may(role, :meter)))
}

data Membership is Row { role: Role }
pub type Seats = tables.Seats<Membership>

// A caller who belongs to the organization in the path. Anyone else gets 404. In a change, that
// organization stays locked until the commit.
pub check Member { org: Tenant, pub readonly id: Text, pub readonly role: Role }

data InOrganization { org: Text }

pub Member is verbs.Caller<Text> {
  checks = ["member"]
  fn admit(take by: SignedIn<Text>, given: InOrganization, edit tx: Tx) -> Member {
    admit(edit tx, by, given.org)
  }
}

pub fn admit(edit tx: Tx, caller: SignedIn<Text>, org_id: Str) -> Member {
  (org, membership) = Seats.admit_in(edit tx, caller.owner(), org_id, lock: true)
  Member { org, id: caller.id, role: membership.role }
}

// A member whose organization isn't locked yet. A key's write holds the key while it waits for that
// lock, so revoking the key has to take the two in the same order, or they would deadlock.
pub check Revoker { caller: SignedIn<Text>, org_id: Text, member: Member }

pub Revoker is verbs.Caller<Text> {
  checks = ["member"]
  fn admit(take by: SignedIn<Text>, given: InOrganization, edit tx: Tx) -> Revoker {
    (org, membership) = Seats.admit_in(edit tx, by.owner(), given.org, lock: false)
    member = Member { org, id: by.id, role: membership.role }
    Revoker { caller: by, org_id: given.org, member }
  }
}

pub fn Revoker.revoke_key(self, edit tx: Tx, id: Str) {
  api_keys_sql.revoke(edit tx, organization_for(@member, :manage), id)

  // They may have lost their role while that waited for the key's writes.
  admit(edit tx, @caller, @org_id).must(:manage)
}

pub fn Member.must(self, action: Action) {
  if not may(@role, action) {
    fail error.forbidden("your role doesn't allow that", code: "role")
  }
}

// Fails unless they may give `role` to someone, or take it away.
pub fn Member.must_manage(self, role: Role) {
  @must(if role is :owner { :manage_owners } else { :manage })
}

// Returns the creator as the new organization's owner.
pub fn new_organization(edit tx: Tx, staff: Staff) -> Member {
  org = owned.create_tenant(edit tx, staff.caller.owner(), Role.owner.name)
  Member { org, id: staff.caller.id, role: :owner }
}

// Fails unless their role allows `action` there.
pub fn organization_for(member: Member, action: Action) -> Tenant {
  member.must(action)
  member.org
}

pub fn key_rights(member: Member, role: Role) -> api_keys_sql.Rights {
  org = organization_for(member, :manage)
  api_keys_sql.tenant_key_rights(org, role.name, Role.all.map(each_role => each_role.name))
}

// ## Tables

pub type Nodes {}

Nodes is tables.OfTenant {
  name = "node"
  tenant_column = "org"
}

pub Nodes is row_ids.Table {
  Key = Int
  fn column() -> row_ids.Column { Nodes.whole().ids_in("id") }
}

pub fn nodes(member: Member) -> sql.Rows<Nodes> { nodes_of(member.org) }

pub fn nodes_of(org: Tenant) -> sql.Rows<Nodes> { Nodes.readable(org).where("removed_in is null") }

// For the monthly figures, which outlast a node.
pub fn nodes_even_if_removed(org: Tenant) -> sql.Rows<Nodes> { Nodes.readable(org) }

pub fn editable_nodes(member: Member) -> sql.Writable<Nodes> {
  member.must(:manage)
  Nodes.writable(member.org).where("removed_in is null")
}

// The nodes of every organization that the caller is in.
pub fn nodes_of_own_organizations(caller: SignedIn<Text>) -> sql.Rows<Nodes> {
  Nodes.readable_in(Seats.tenants_of(caller.owner()))
}

pub type Quotas {}

Quotas is tables.OfTenant {
  name = "quota"
  tenant_column = "org"
}

pub fn quotas_of(org: Tenant) -> sql.Rows<Quotas> { Quotas.readable(org) }

// package.stet lets only trees.stet call this.
pub fn editable_quotas(member: Member, action: Action) -> sql.Writable<Quotas> {
  member.must(action)
  Quotas.writable(member.org)
}

pub type Grants {}

Grants is tables.OfTenant {
  name = "usage_grant"
  tenant_column = "org"
  outlives = ["resource"]  // A removed node has no quotas, and its grants stay.
}

// An admin reaches everyone's, so that a lost workload's grants can be released.
pub fn own_grants(member: Member) -> sql.Rows<Grants> {
  member.must(:ask)
  if may(member.role, :manage) { Grants.readable(member.org) } else { grants_given_to(member) }
}

// These take no role, since someone who has been demoted may still repeat their request.
pub fn grants_given_to(member: Member) -> sql.Rows<Grants> {
  Grants.readable(member.org).where("holder = {member.id}")
}

// package.stet lets only trees.stet call this.
pub fn editable_grants(member: Member, action: Action) -> sql.Writable<Grants> {
  member.must(action)
  Grants.writable(member.org)
}

pub type History {}

History is tables.OfTenant {
  name = "monthly_usage"
  tenant_column = "org"
  outlives = ["resource"]  // A removed node has no quotas, and its figures stay.
}

pub fn history_of(org: Tenant) -> sql.Rows<History> { History.readable(org) }

pub fn editable_history(member: Member, action: Action) -> sql.Writable<History> {
  member.must(action)
  History.writable(member.org)
}

pub type Schedules {}

Schedules is tables.OfTenant {
  name = "restart_schedule"
  tenant_column = "org"
}

pub fn schedules_of(org: Tenant) -> sql.Rows<Schedules> { Schedules.readable(org) }

// package.stet lets only restarts.stet call this.
pub fn editable_schedules(member: Member, action: Action) -> sql.Writable<Schedules> {
  member.must(action)
  Schedules.writable(member.org)
}

pub fn seats(member: Member) -> sql.Writable<Seats> {
  member.must(:manage)
  Seats.writable(member.org)
}

// Every organization's seats, for the change that adds a platform account. package.stet lets only
// platform.stet call this.
pub fn seats_everywhere(added: NewMember) -> sql.Writable<Seats, sql.Everyone> {
  require added.role >= staff_role

  Seats.whole().shared()
}

// Every account's id and name. Look one up only by its id, or join it to `seats`.
pub fn account_names(member: Member) -> sql.Rows<members_sql.MemberName> {
  member.must(:manage)
  members_sql.member_names()
}
