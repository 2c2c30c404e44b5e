// Tells a caller why a change was refused, and at which node.
import error
import json { Json }
import server/db { Tx }
import server/http
import server/row
import ./access { Member }
import ./quota { Refusal, Room }
import ./restarts { Turn }

pub data Named is Json { id: Int, name: Text }

data Explanation is Json {
  error: Text,
  message: Text,
  node: Named,
  available: Int? = none,
  restarts_at: Text? = none,
}

const attachment_name: Str = "explanation"

pub fn explain(edit tx: Tx, turn: Turn, refusal: Refusal) -> error.Error {
  (id, code, reason) = match refusal {
    :no_such_node => return error.not_found()
    :no_such_grant => return error.not_found("the node has no such grant")
    :is_root => return error.bad_request("an organization can't be removed", code: "wrong_kind")
    :ran_out(room) => return conflict(lack_of_room(edit tx, turn, room))
    :over_allocated(id) => (id, "over_allocated", "would hand out and reserve more than its limit")
    :reserve_in_use(id) => (id, "reserve_in_use", "has lent more than that reserve")
    :limit_in_use(id) => (id, "limit_in_use", "uses more than that limit and what it can borrow")
    :frees_too_much(id) => (id, "frees_too_much", "has less metered usage than that")
    :has_children(id) => (id, "has_children", "still has children")
    :in_use(id) => (id, "in_use", "still has usage, which is metered or held by a grant")
  }

  node = named(edit tx, turn.member, id)
  conflict(Explanation { error: code, message: "{node.name} {reason}", node })
}

// The response that `explain`'s error would get, for a change that's saved although it's refused.
pub fn for_lack_of_room(edit tx: Tx, turn: Turn, room: Room) -> http.Response {
  http.json(409, json.encode(lack_of_room(edit tx, turn, room)))
}

fn lack_of_room(edit tx: Tx, turn: Turn, room: Room) -> Explanation {
  node = named(edit tx, turn.member, room.node)
  Explanation {
    error: "quota_exceeded",
    message: "{node.name} ran out of quota and of reserve to borrow",
    node,
    available: room.available,
    restarts_at: turn.restarts_at,
  }
}

pub fn named(edit tx: Tx, member: Member, id: Int) -> Named {
  name = row.required(tx.one<Text>("select name from {access.nodes(member)} where id = {id}"))
  Named { id, name }
}

// The explanation is attached and isn't the error's message, so that names stay out of the log.
fn conflict(explanation: Explanation) -> error.Error {
  body = json.encode(explanation).into_bytes()
  error.with_attachment(error.conflict(code: "quota_refused"), attachment_name, body)
}

// The server's response to any failure.
pub fn respond(request: http.Request, failure: error.Error) -> http.Response {
  (_, body) = failure.attachments().first_where(((name, _)) => name == attachment_name)
    else return http.coded_errors(request, failure)
  http.json(failure.status, body.utf8_lossy())
}
