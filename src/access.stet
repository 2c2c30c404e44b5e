// Who is calling, and which rows they may reach. A statement takes each table from one of these
// functions, and the library adds the organization's condition, so a handler can't forget it.
import json { Json }
import sql { Row }
import server/auth
import server/db { Tx }
import server/http
import server/members_sql
import server/owned { Tenant }
import server/row_ids
import server/tables
import server/verbs
import ./accounts

pub fn sign_in(request: http.SignInRequest) -> auth.SignIn<Text> {
  members_sql.identify_caller(request, accounts.accounts)
}

// ## Callers

// The rank of the platform team's accounts, which may create organizations.
pub const staff_role = 1
pub type Staff = verbs.HasRole<Text, staff_role>

// What someone is in one organization.
pub type Role = owner
pub Role is Json
pub Role is Row

pub fn new_organization(edit tx: Tx, staff: Staff) -> Tenant {
  owned.create_tenant(edit tx, staff.caller.owner(), Role.owner.name)
}

// ## Tables

pub type Nodes {}

Nodes is tables.OfTenant {
  name = "node"
  tenant_column = "org"
}

pub Nodes is row_ids.Table {
  Key = Int
  fn column() -> row_ids.Column { Nodes.whole().ids_in("id") }
}

pub fn editable_nodes(org: Tenant) -> sql.Writable<Nodes> { Nodes.writable(org) }
