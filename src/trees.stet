// Keeps quota.stet's trees in the database. An organization has one for each resource.
import error
import json { Json }
import sql { Row }
import server/db { Tx }
import server/db_group
import ./access { Action, Member }
import ./quota { Refusal, Tree }
import ./refusals

pub type Resource = compute | storage | requests
pub Resource is Json
pub Resource is Row

fn tables(edit tree: Tree, edit declared: db_group.Tables) {
  declared.rows("quota (org, resource, node)", edit tree.nodes)
}

// Locks and loads a tree, and saves what `change` does to it. Every write to a quota comes through
// here, and the library fails the transaction if the tree is left unsound.
pub fn update(
  edit tx: Tx,
  member: Member,
  action: Action,
  resource: Resource,
  change: pure fn(edit Tree) fails Refusal | error.Error,
) -> Tree {
  key = db_group.owned_tables(access.editable_quotas(member, action)).key([resource.name])
  (_, saved) = db_group.update(edit tx, key, Tree {}, tables, Tree.passes_check, tree => {
    keep_rules(edit tree, change)
  }) catch Refusal(refusal) {
    fail refusals.explain(edit tx, member, refusal)
  }

  saved
}

// These are proved for each change that the program passes, including any that's added later.
fn keep_rules(edit tree: Tree, change: pure fn(edit Tree) fails Refusal | error.Error) {
  claim if (old tree).is_sound() { tree.is_sound() }
  claim if fails { identical(tree, old tree) }

  change(edit tree)
}
