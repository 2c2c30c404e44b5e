// Keeps quota.stet's trees in the database. An organization has one for each resource. Every write
// to a quota or a grant comes through here, and the library fails the transaction if a tree is left
// unsound.
import error
import json { Json }
import sql { Row }
import server/db { Tx }
import server/db_group
import server/row
import ./access
import ./ledger { Grant, Ledger, holds_follow_grant, only_shrinks }
import ./quota { Amount, Quota, Refusal, Tree }
import ./refusals
import ./restarts { Turn }

pub type Resource = compute | storage | requests
pub Resource is Json
pub Resource is Row

fn tables(edit tree: Tree, edit declared: db_group.Tables) {
  declared.rows("quota (org, resource, node)", edit tree.nodes)
}

fn grant_tables(edit grant: Grant?, edit declared: db_group.Tables) {
  declared.row("usage_grant (org, resource, id)", edit grant)
  declared.lock_by(["org", "resource"])
}

fn is_valid_grant(grant: Grant?) -> Bool { grant is not some(found) or found.held <= found.amount }

fn tree_key(turn: Turn) -> db_group.Key {
  db_group.owned_tables(access.editable_quotas(turn.member, turn.action)).key([turn.resource.name])
}

fn grant_key(turn: Turn, id: Int) -> db_group.Key {
  grants = access.editable_grants(turn.member, turn.action)
  db_group.owned_tables(grants).key([turn.resource.name, "{id}"])
}

// Locks and loads a tree, and one of its grants if that's given, and saves what `change` does to
// them. It keeps no rules of its own, so `change` has to go through one of the functions that do.
fn update<T: Owned, E>(
  edit tx: Tx,
  turn: Turn,
  grant_id: Int?,
  change: pure fn(edit Ledger) -> T fails Refusal | error.Error | E,
) -> (T, Ledger) {
  (of_tree, of_grant) = (tree_key(turn), grant_id.map(id => grant_key(turn, id)))
  db_group.update_several(edit tx, Ledger {}, (ledger, groups) => {
    groups.add(of_tree, edit ledger.tree, tables, Tree.passes_check)
    if of_grant is some(key) {
      groups.add(key, edit ledger.grant, grant_tables, is_valid_grant)
    }
  }, change) catch Refusal(refusal) {
    fail refusals.explain(edit tx, turn, refusal)
  }
}

// Saves what `change` does to a tree's nodes and limits.
pub fn update_nodes_and_limits<T: Owned>(
  edit tx: Tx,
  turn: Turn,
  change: pure fn(edit Tree) -> T fails Refusal | error.Error,
) -> T {
  turn.member.must(:manage)
  (result, _) =
    update(edit tx, turn, none, ledger => keep_node_and_limit_rules(edit ledger.tree, change))
  result
}

// Saves what `change` does to the usage of a tree and one of its grants. That's given the turn,
// since the rules' proofs can't see what it checks of one that it has captured. A Refusal
// becomes an HTTP error, so to handle one yourself, have `change` fail with an E of your own.
pub fn update_usage<T: Owned, E>(
  edit tx: Tx,
  turn: Turn,
  grant_id: Int?,
  change: pure fn(edit Ledger, Turn) -> T fails Refusal | error.Error | E,
) -> (T, Ledger) {
  update(edit tx, turn, grant_id, ledger => keep_usage_rules(edit ledger, turn, change))
}

// Grants a request, and returns its row. That's inserted last, so that a refusal uses up no id.
pub fn add_grant<R: Row + Owned>(edit tx: Tx, turn: Turn, node: Int, amount: Amount) -> R {
  grants = access.editable_grants(turn.member, :ask)
  (grant, _) = update(edit tx, turn, none, ledger => {
    keep_usage_rules(
      edit ledger,
      turn,
      (opened, asking) => opened.open(node, asking.member.id, amount),
    )
    ledger.grant.take() else panic("a request that isn't refused makes a grant")
  })

  row.required(tx.execute_one<R>("""
    insert into {grants} (node, resource, holder, amount, held)
    values ({grant.node}, {turn.resource}, {grant.holder}, {grant.amount}, {grant.held})
    returning *
    """))
}

// Saves a tree's restart. package.stet lets only restarts.stet call this.
pub fn restart(edit tx: Tx, turn: Turn) {
  _ = db_group.update(
    edit tx,
    tree_key(turn),
    Tree {},
    tables,
    Tree.passes_check,
    tree => tree.restart(),
  )
}

// ## The rules
// These are proved for each change that the program passes, including any that's added later.

fn keep_node_and_limit_rules<T: Owned>(
  edit tree: Tree,
  change: pure fn(edit Tree) -> T fails Refusal | error.Error,
) -> T {
  claim if (old tree).is_sound() { tree.is_sound() }
  claim if fails { identical(tree, old tree) }

  // Every node keeps its place and its usage, and a new one has none. One that's removed had no
  // usage and no children, and leaves the others just as they were.
  claim every id, was in (old tree).nodes {
    match tree.nodes.get(id) {
      some(now) => now == Quota { ..was, limit: now.limit, reserve: now.reserve }
      none => (old tree).obstacle_to_removing(id) is none and every other: Int {
        other == id or tree.nodes.get(other) == (old tree).nodes.get(other)
      }
    }
  }

  claim every id, now in tree.nodes { (old tree).nodes.has(id) or now.own() == 0 }

  change(edit tree)
}

fn keep_usage_rules<T: Owned, E>(
  edit ledger: Ledger,
  turn: Turn,
  change: pure fn(edit Ledger, Turn) -> T fails Refusal | error.Error | E,
) -> T {
  claim if (old ledger).tree.is_sound() { ledger.tree.is_sound() }
  claim if fails { identical(ledger, old ledger) }
  claim holds_follow_grant(old ledger, ledger)
  claim only_shrinks((old ledger).grant, ledger.grant)

  // Nobody but an owner can take back what's been spent of a month's allowance.
  claim if (old ledger).tree.is_sound() and turn.is_monthly and turn.member.role is not :owner {
    every id, was in (old ledger).tree.nodes { ledger.tree.nodes[id].metered >= was.metered }
  }

  // Workloads and agents come through here, so it can't add a node or change a limit.
  claim every id: Int {
    match ((old ledger).tree.nodes.get(id), ledger.tree.nodes.get(id)) {
      (some(was), some(now)) =>
        now.parent == was.parent and now.limit == was.limit and now.reserve == was.reserve
      (none, none) => true
      else => false
    }
  }

  change(edit ledger, turn)
}
