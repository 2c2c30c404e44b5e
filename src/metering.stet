// Metering agents report usage as it happens, to a node's /usage.
import error
import json { Json }
import server/db { Tx }
import server/http { Response }
import server/verbs { Verbs }
import ./access { Member }
import ./history { Flows }
import ./ledger { Ledger }
import ./quota { Amount, Change, Outcome, Quota, Room }
import ./refusals { Named }
import ./restarts { Turn }
import ./trees { Resource }

// Without an idempotency key, a retry would be counted twice.
pub fn add_routes(edit router: http.Router<Text>) {
  router.change("POST /orgs/:org/nodes/:node/usage", report_usage, key: :required)
}

data Report is Json { resource: Resource, amount: Change, grant: Int? = none }

// `refused` is the part of the report that wasn't counted, because `ran_out` had no room for it.
data Recorded is Json {
  from_grant: Amount,
  refused: Amount,
  ran_out: Named?,
  own: Int,
  rolled_up: Amount,
}

// A repeat gets the first response whole, which an `http.Attempt` wouldn't keep. That's safe since
// it shows only a node's name, which the monthly reports keep even if the node is removed.
fn report_usage(member: Member, edit tx: Tx, node: Int, report: Report) -> Response {
  // Each unit that's reported as used goes to finance once, as either metered or refused.
  claim if succeeds { history.record returned _ }
  claim history.record.calls.size <= 1
  claim before history.record(flows: noted) {
    noted.metered + noted.refused == max(report.amount, 0)
  }

  Report { resource, amount, grant } = report
  turn = restarts.begin_turn(edit tx, member, :meter, resource)
  Answer { flows, response } = if amount < 0 {
    free(edit tx, turn, node, -amount, grant)
  } else {
    count(edit tx, turn, node, amount, grant)
  }

  history.record(edit tx, turn, node, flows)
  response.any_repeat()
}

// What finance and the agent are each told of a report.
data Answer { flows: Flows, response: Response }

fn free(edit tx: Tx, turn: Turn, node: Int, amount: Amount, grant: Int?) -> Answer {
  claim if succeeds { result.flows == Flows { freed: amount } }

  (outcome, saved) = trees.update_usage(edit tx, turn, none, (ledger, current) => {
    if current.is_monthly { current.member.must(:free_allowance) }
    error.check(grant is none, "a report that frees usage can't name a grant")
    ledger.tree.meter(node, -amount, 0)
  })

  response = accepted(edit tx, turn, outcome, saved.tree.nodes[node])
  Answer { flows: Flows { freed: amount }, response }
}

fn count(edit tx: Tx, turn: Turn, node: Int, amount: Amount, grant: Int?) -> Answer {
  claim if succeeds { result.flows.metered + result.flows.refused == amount }

  (outcome, saved) = trees.update_usage(edit tx, turn, grant, (ledger, _) => {
    meter(edit ledger, node, amount, grant) catch :ran_out(room) { fail NothingFits { room } }
  }) catch NothingFits { room } {
    response = refusals.for_lack_of_room(edit tx, turn, room).as_saved_refusal()
    return Answer { flows: Flows { refused: amount }, response }
  }

  metered = amount - outcome.refused
  Answer {
    flows: Flows { added: metered - outcome.covered, metered, refused: outcome.refused },
    response: accepted(edit tx, turn, outcome, saved.tree.nodes[node]),
  }
}

fn meter(edit ledger: Ledger, node: Int, amount: Amount, grant: Int?) -> Outcome {
  if grant is none { ledger.tree.meter(node, amount, 0) } else { ledger.draw(node, amount) }
}

// The one refusal that's saved, since the usage has happened and finance has to be able to see it.
// Any other fails the call.
data NothingFits { room: Room }

fn accepted(edit tx: Tx, turn: Turn, outcome: Outcome, now: Quota) -> Response {
  recorded = Recorded {
    from_grant: outcome.covered,
    refused: outcome.refused,
    ran_out: outcome.ran_out.map(id => refusals.named(edit tx, turn.member, id)),
    own: now.own(),
    rolled_up: now.total,
  }

  http.json(200, json.encode(recorded))
}
