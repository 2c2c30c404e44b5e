// Admins give each node a limit, and set part of it aside for its children to borrow.
import json { Json }
import server/db { Tx }
import server/http
import server/verbs { Verbs }
import ./access { Member }
import ./quota { Amount, Refusal, Tree }
import ./restarts
import ./trees { Resource }

pub fn add_routes(edit router: http.Router<Text>) {
  router.change("PUT /orgs/:org/nodes/:node/limits/:resource", set_limit)
}

data NewLimit is Json { limit: Amount, reserve: Amount? = none }
data Limit is Json { limit: Amount, reserve: Amount }

fn set_limit(member: Member, edit tx: Tx, node: Int, resource: Resource, new: NewLimit) -> Limit {
  turn = restarts.begin_turn(edit tx, member, :manage, resource)
  trees.update_nodes_and_limits(edit tx, turn, tree => {
    // An admin who could raise the root's limit would have no quota at all.
    if tree.nodes.get(node) is some(was) and was.parent is none and was.limit != new.limit {
      member.must(:size_organization)
    }

    apply(edit tree, node, new)
  })
}

fn apply(edit tree: Tree, node: Int, new: NewLimit) -> Limit {
  // A reserve changes only to one that the call gave for that node.
  claim every id, now in tree.nodes {
    now.reserve == (old tree).nodes[id].reserve or (id == node and now.reserve == new.reserve)
  }

  // What was given is what's set, and the reply shows what the node now has.
  claim if succeeds {
    result == Limit { limit: tree.nodes[node].limit, reserve: tree.nodes[node].reserve }
      and result.limit == new.limit
      and (new.reserve is none or result.reserve == new.reserve)
  }

  kept = tree.nodes.get(node)?.reserve else fail Refusal.no_such_node
  reserve = new.reserve else kept
  tree.set_limit(node, new.limit, reserve)
  Limit { limit: new.limit, reserve }
}
