// Admins give each node a limit, and set part of it aside for its children to borrow.
import json { Json }
import server/db { Tx }
import server/http
import server/verbs { Verbs }
import ./access { Member }
import ./quota { Amount }
import ./restarts
import ./trees { Resource }

pub fn add_routes(edit router: http.Router<Text>) {
  router.change("PUT /orgs/:org/nodes/:node/limits/:resource", set_limit)
}

data Limit is Json { limit: Amount, reserve: Amount = 0 }

fn set_limit(member: Member, edit tx: Tx, node: Int, resource: Resource, new: Limit) -> Limit {
  period = restarts.catch_up(edit tx, member, :manage, resource)
  trees.update_limits(edit tx, member, period, tree => {
    // An admin who could raise the root's limit would have no quota at all.
    if tree.nodes.get(node) is some(was) and was.parent is none and was.limit != new.limit {
      member.must(:size_organization)
    }

    tree.set_limit(node, new.limit, new.reserve)
  })

  new
}
