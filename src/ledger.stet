// The rules of grants, on plain values. A node's open grants have no bound, so a change loads only
// the one that it names, and the node's `held` has to move by just as much as that grant's does.
import sql { Row }
import ./quota { Amount, Refusal, Tree }

// `held` is what's left of `amount`.
pub data Grant { node: Int, holder: Text, amount: Amount, held: Amount }
pub Grant is Row

// A tree, and the grant of that resource that a change names. That's none until it's granted.
pub data Ledger { tree: Tree = Tree {}, grant: Grant? = none }

// Grants a request, and holds all of it.
pub fn Ledger.open(edit self, node: Int, holder: Str, amount: Amount) {
  require @grant is none

  @tree.grant(node, amount)
  @grant = Grant { node, holder, amount, held: amount }
}

// Records a report that names the grant, and returns how much of it the grant covered.
pub fn Ledger.draw(edit self, node: Int, amount: Amount) -> Amount {
  was = copy @grant else fail Refusal.no_such_grant
  if was.node != node { fail Refusal.no_such_grant }
  covered = min(amount, was.held)
  @tree.meter(node, amount, covered)
  @grant = Grant { ..was, held: was.held - covered }
  covered
}

// Gives back what's left of the grant, and returns how much that was.
pub fn Ledger.release(edit self) -> Amount {
  was = copy @grant else fail Refusal.no_such_grant
  @tree.release(was.node, was.held)
  @grant = Grant { ..was, held: 0 }
  was.held
}
