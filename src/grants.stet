// Workloads ask for grants before they start, and release them when they end.
import error
import json { Json }
import sql { Row }
import server/db { Page, Tx }
import server/http { Created }
import server/row
import server/verbs { Verbs }
import ./access { Member }
import ./history { Flows }
import ./paging { Paging }
import ./quota { Amount }
import ./rechecked
import ./restarts
import ./trees { Resource }

// Without an idempotency key, a retry would be counted twice. A release is safe to repeat as it is.
pub fn add_routes(edit router: http.Router<Text>) {
  rechecked.change(edit router, "POST /orgs/:org/nodes/:node/grants", ask_for_grant, as_it_stands)
  router.query("GET /orgs/:org/grants", list_open_grants)
  router.change("DELETE /orgs/:org/grants/:id", release)
}

// A grant as the API shows it, where `held` is what's left of `amount`. Its rules are in
// ledger.stet.
data GrantReply is Json, Row {
  id: Int,
  node: Int,
  resource: Resource,
  amount: Amount,
  held: Amount,
  granted_at: Moment,
}

type Wanted = Int where 1 <= it <= quota.max_amount
data NewGrant is Json { resource: Resource, amount: Wanted }

fn ask_for_grant(member: Member, edit tx: Tx, node: Int, new: NewGrant) -> Created<GrantReply> {
  turn = restarts.begin_turn(edit tx, member, :ask, new.resource)
  grant = trees.add_grant<GrantReply>(edit tx, turn, node, new.amount)
  history.record(edit tx, turn, node, Flows { added: new.amount })
  Created(grant)
}

// A job starts when it gets 201, so a repeat mustn't be told of quota that has since gone.
fn as_it_stands(member: Member, edit tx: Tx, first: GrantReply) -> Created<GrantReply> {
  grant = row.required(tx.find<GrantReply>(access.grants_given_to(member), first.id))
  if grant.held == 0 {
    fail error.conflict("that key's grant has been released or used up", code: "grant_closed")
  }

  Created(grant)
}

fn list_open_grants(member: Member, edit tx: Tx, paging: Paging) -> Page<GrantReply> {
  tx.page<GrantReply>(access.own_grants(member).where("held > 0"), "id", paging.page())
}

fn release(member: Member, edit tx: Tx, id: Int) {
  grant = error.found(tx.find<GrantReply>(access.own_grants(member), id))
  if grant.held == 0 { return }
  turn = restarts.begin_turn(edit tx, member, :ask, grant.resource)
  (freed, _) = trees.update_usage(edit tx, turn, id, (ledger, _) => ledger.release())
  history.record(edit tx, turn, grant.node, Flows { freed })
}
