// Keeps quota.stet's trees in the database. An organization has one for each resource. Every write
// to a quota or a grant comes through here, and the library fails the transaction if a tree is left
// unsound.
import error
import json { Json }
import sql { Row }
import server/db { Tx }
import server/db_group
import server/row
import ./access { Action, Member }
import ./ledger { Grant, Ledger, holds_follow_grant, only_shrinks }
import ./quota { Amount, Quota, Refusal, Tree }
import ./refusals
import ./restarts { Period }

pub type Resource = compute | storage | requests
pub Resource is Json
pub Resource is Row

fn tables(edit tree: Tree, edit declared: db_group.Tables) {
  declared.rows("quota (org, resource, node)", edit tree.nodes)
}

fn grant_tables(edit grant: Grant?, edit declared: db_group.Tables) {
  declared.row("usage_grant (org, resource, id)", edit grant)
  declared.lock_by(["org", "resource"])
}

fn is_valid_grant(grant: Grant?) -> Bool { grant is not some(found) or found.held <= found.amount }

fn tree_key(member: Member, action: Action, resource: Resource) -> db_group.Key {
  db_group.owned_tables(access.editable_quotas(member, action)).key([resource.name])
}

// Locks and loads a tree, and saves what `change` does to its nodes and limits.
pub fn update_limits<T: Owned>(
  edit tx: Tx,
  member: Member,
  period: Period,
  change: pure fn(edit Tree) -> T fails Refusal | error.Error,
) -> T {
  key = tree_key(member, :manage, period.resource)
  (result, _) = db_group.update(edit tx, key, Tree {}, tables, Tree.passes_check, tree => {
    keep_limit_rules(edit tree, change)
  }) catch Refusal(refusal) {
    fail refusals.explain(edit tx, member, refusal, period.restarts_at)
  }

  result
}

// Locks and loads a tree and one of its grants, and saves what `change` does to their usage. That's
// given `member` and `period`, since the rules' proofs only count what it checks of those.
pub fn update_usage<T: Owned>(
  edit tx: Tx,
  member: Member,
  action: Action,
  period: Period,
  grant_id: Int?,
  change: pure fn(edit Ledger, Member, Period) -> T fails Refusal | error.Error,
) -> (T, Ledger) {
  key = tree_key(member, action, period.resource)
  grants = db_group.owned_tables(access.editable_grants(member, action))
  db_group.update_several(
    edit tx,
    Ledger {},
    (ledger, groups) => {
      groups.add(key, edit ledger.tree, tables, Tree.passes_check)
      if grant_id is some(id) {
        groups.add(
          grants.key([period.resource.name, "{id}"]),
          edit ledger.grant,
          grant_tables,
          is_valid_grant,
        )
      }
    },
    ledger => keep_usage_rules(edit ledger, member, period, change),
  ) catch Refusal(refusal) {
    fail refusals.explain(edit tx, member, refusal, period.restarts_at)
  }
}

// Grants a request, and returns its row. That's inserted last, so that a refusal uses up no id.
pub fn add_grant<R: Row + Owned>(
  edit tx: Tx,
  member: Member,
  period: Period,
  node: Int,
  amount: Amount,
) -> R {
  key = tree_key(member, :ask, period.resource)
  (grant, _) = db_group.update_several(
    edit tx,
    Ledger {},
    (ledger, groups) => groups.add(key, edit ledger.tree, tables, Tree.passes_check),
    ledger => {
      keep_usage_rules(
        edit ledger,
        member,
        period,
        (opened, _, _) => opened.open(node, member.id, amount),
      )
      ledger.grant.take() else panic("a request that isn't refused makes a grant")
    },
  ) catch Refusal(refusal) {
    fail refusals.explain(edit tx, member, refusal, period.restarts_at)
  }

  row.required(tx.execute_one<R>("""
    insert into {access.editable_grants(member, :ask)} (node, resource, holder, amount, held)
    values ({grant.node}, {period.resource}, {grant.holder}, {grant.amount}, {grant.held})
    returning *
    """))
}

// Locks and loads a tree, and saves its restart. package.stet lets only restarts.stet call this.
pub fn restart(edit tx: Tx, member: Member, action: Action, resource: Resource) {
  key = tree_key(member, action, resource)
  _ = db_group.update(edit tx, key, Tree {}, tables, Tree.passes_check, tree => tree.restart())
}

// ## The rules
// These are proved for each change that the program passes, including any that's added later.

fn keep_limit_rules<T: Owned>(
  edit tree: Tree,
  change: pure fn(edit Tree) -> T fails Refusal | error.Error,
) -> T {
  claim if (old tree).is_sound() { tree.is_sound() }
  claim if fails { identical(tree, old tree) }

  // Every node keeps its place and its usage, and a new one has none. One that's removed had no
  // usage and no children, and leaves the others just as they were.
  claim every id, was in (old tree).nodes {
    match tree.nodes.get(id) {
      some(now) => now == Quota { ..was, limit: now.limit, reserve: now.reserve }
      none => (old tree).obstacle_to_removing(id) is none and every other: Int {
        other == id or tree.nodes.get(other) == (old tree).nodes.get(other)
      }
    }
  }

  claim every id, now in tree.nodes { (old tree).nodes.has(id) or now.own() == 0 }

  change(edit tree)
}

fn keep_usage_rules<T: Owned>(
  edit ledger: Ledger,
  member: Member,
  period: Period,
  change: pure fn(edit Ledger, Member, Period) -> T fails Refusal | error.Error,
) -> T {
  claim if (old ledger).tree.is_sound() { ledger.tree.is_sound() }
  claim if fails { identical(ledger, old ledger) }
  claim holds_follow_grant(old ledger, ledger)
  claim only_shrinks((old ledger).grant, ledger.grant)

  // Nobody but an owner can take back what's been spent of a month's allowance.
  claim if (old ledger).tree.is_sound() and period.is_monthly and member.role is not :owner {
    every id, was in (old ledger).tree.nodes { ledger.tree.nodes[id].metered >= was.metered }
  }

  // Workloads and agents come through here, so it can't add a node or change a limit.
  claim every id: Int {
    match ((old ledger).tree.nodes.get(id), ledger.tree.nodes.get(id)) {
      (some(was), some(now)) =>
        now.parent == was.parent and now.limit == was.limit and now.reserve == was.reserve
      (none, none) => true
      else => false
    }
  }

  change(edit ledger, member, period)
}
