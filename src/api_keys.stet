// API keys, for metering agents, workloads and dashboards. A key belongs to its organization, and
// works until it's revoked, even if its creator leaves.
import error
import json { Json }
import server/account { Password }
import server/api_keys_sql { Key }
import server/auth
import server/db { Page, Tx }
import server/http { Request, Response, SignedIn }
import server/idempotency_sql
import server/members
import server/members_sql
import server/verbs { Verbs }
import ./access { Member, Revoker, Role }
import ./accounts { accounts }
import ./paging { Paging }

pub fn add_routes(edit router: http.Router<Text>) {
  router.with(members.slow, group => group.write("POST /orgs/:org/keys", add_key))
  router.read("GET /orgs/:org/keys", list_keys)
  router.change("DELETE /orgs/:org/keys/:id", revoke_key)
}

// Postgres can't store a NUL.
type Label = Text where 1 <= it.char_count() <= 200, not it.has(0), "can't have a NUL"

// A key outlasts a session, so making one takes the caller's password.
data NewKey is Json { label: Label, role: Role, password: Password }

fn add_key(caller: SignedIn<Text>, request: Request, org: Str, new: NewKey) -> Response {
  error.check(new.role.is_for_keys, "that role is for people", code: "wrong_role")
  members.confirm_caller(request, caller, new.password, accounts)
  idempotency_sql.write(request, caller, tx => {
    rights = access.key_rights(access.admit(edit tx, caller, org), new.role)
    token = auth.new_prefixed_token("quota_")
    options = api_keys_sql.Options { sessions: accounts.sessions() }
    key = api_keys_sql.add(edit tx, caller, new.label, token, options, rights)
    http.json(201, json.encode(key)).with_token("key", token)
  })
}

fn list_keys(member: Member, paging: Paging) -> Page<Key> {
  api_keys_sql.list(access.organization_for(member, :manage), paging.page(), members_sql.account_of)
}

fn revoke_key(revoker: Revoker, edit tx: Tx, id: Str) { revoker.revoke_key(edit tx, id) }
