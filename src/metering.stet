// Metering agents report usage as it happens.
import error
import json { Json }
import sql { Row }
import server/db { Tx }
import server/http
import server/verbs { Verbs }
import ./access { Member }
import ./quota { Amount, Change }
import ./trees { Resource }

// Without an idempotency key, a retry would be counted twice.
pub fn add_routes(edit router: http.Router<Text>) {
  router.change("POST /orgs/:org/nodes/:node/usage", report_usage, key: :required)
}

data Report is Json { resource: Resource, amount: Change, grant: Int? = none }
data Recorded is Json { from_grant: Amount, own: Int, rolled_up: Amount }
data Hold is Row { id: Int, held: Amount }

fn report_usage(member: Member, edit tx: Tx, node: Int, report: Report) -> Recorded {
  grants = access.grants_to_meter(member).where("node = {node} and resource = {report.resource}")
  hold = if report.grant is some(id) {
    error.check(report.amount >= 0, "a report that frees usage can't name a grant")
    some(tx.find<Hold>(grants, id) else fail error.not_found("the node has no such grant"))
  } else {
    none
  }

  covered = if hold is some(found) { min(report.amount, found.held) } else { 0 }
  saved = trees.update(edit tx, member, :meter, report.resource, tree => {
    tree.meter(node, report.amount, covered)
  })

  if hold is some(found) {
    tx.save(grants, found, Hold { ..found, held: found.held - covered })
  }

  now = saved.nodes[node]
  Recorded { from_grant: covered, own: now.own(), rolled_up: now.total }
}
