// Metering agents report usage as it happens.
import error
import json { Json }
import server/db { Tx }
import server/http { Response }
import server/verbs { Verbs }
import ./access { Member }
import ./history { Flows }
import ./quota { Amount, Change, Outcome }
import ./refusals { Named }
import ./restarts
import ./trees { Resource }

// Without an idempotency key, a retry would be counted twice.
pub fn add_routes(edit router: http.Router<Text>) {
  router.change("POST /orgs/:org/nodes/:node/usage", report_usage, key: :required)
}

data Report is Json { resource: Resource, amount: Change, grant: Int? = none }

// `refused` is the part of the report that wasn't counted, because `ran_out` had no room for it.
data Recorded is Json {
  from_grant: Amount,
  refused: Amount,
  ran_out: Named?,
  own: Int,
  rolled_up: Amount,
}

// A repeat gets the first response whole, which an `http.Attempt` wouldn't keep. That's safe since
// it shows only a node's name, which the monthly reports keep even if the node is removed.
fn report_usage(member: Member, edit tx: Tx, node: Int, report: Report) -> Response {
  // Each unit that's reported as used goes to finance once, as either metered or refused.
  claim if succeeds { history.record returned _ }
  claim history.record.calls.size <= 1
  claim before history.record(flows: noted) {
    noted.metered + noted.refused == max(report.amount, 0)
  }

  Report { resource, amount, grant } = report
  turn = restarts.begin_turn(edit tx, member, :meter, resource)
  (outcome, saved) = trees.update_usage(edit tx, turn, grant, (ledger, current) => {
    if amount < 0 {
      if current.is_monthly { current.member.must(:free_allowance) }
      error.check(grant is none, "a report that frees usage can't name a grant")
    }

    if grant is none { ledger.tree.meter(node, amount, 0) } else { ledger.draw(node, amount) }
  }) catch failure {
    refusal = refusals.explained(failure) else fail failure
    if amount < 0 { fail failure }

    // This was used, although none of it fits, so finance has to be able to see it.
    history.record(edit tx, turn, node, Flows { refused: amount })
    return refusal.as_saved_refusal().any_repeat()
  }

  Outcome { covered, refused, ran_out } = outcome
  counted = amount - refused
  flows = if amount < 0 {
    Flows { freed: -amount }
  } else {
    Flows { added: counted - covered, metered: counted, refused }
  }

  history.record(edit tx, turn, node, flows)

  now = saved.tree.nodes[node]
  recorded = Recorded {
    from_grant: covered,
    refused,
    ran_out: ran_out.map(id => refusals.named(edit tx, member, id)),
    own: now.own(),
    rolled_up: now.total,
  }

  http.json(200, json.encode(recorded)).any_repeat()
}
