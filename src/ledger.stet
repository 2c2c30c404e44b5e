// The rules of grants, on plain values. A node's open grants have no bound, so a change loads only
// the one that it names, and the node's `held` has to move by just as much as that grant's does.
import maps
import sql { Row }
import ./quota { Amount, Change, Outcome, Refusal, Tree, is_counted_or_full, only_usage_moved }

// `held` is what's left of `amount`.
pub data Grant { node: Int, holder: Text, amount: Amount, held: Amount }
pub Grant is Row

// A tree, and the grant of that resource that a change names. That's none until it's granted.
pub data Ledger { tree: Tree = Tree {}, grant: Grant? = none }

// Grants a request, and holds all of it.
pub fn Ledger.open(edit self, node: Int, holder: Str, amount: Amount) {
  require @grant is none
  claim if fails { identical(self, old self) }
  claim if succeeds { @grant == Grant { node, holder, amount, held: amount } }
  claim if succeeds { only_usage_moved(old @tree, @tree, node, 0, amount) }
  claim if (old @tree).is_sound() {
    @tree.is_sound()
      and succeeds == ((old @tree).nodes.has(node) and (old @tree).fits(node, amount))
  }

  claim if (old @tree).is_sound() and fails {
    fails Refusal(refusal) and (old @tree).accounts_for(refusal, node, 0, amount)
  }

  @tree.grant(node, amount)
  @grant = Grant { node, holder, amount, held: amount }
}

// Records a report that names the grant.
pub fn Ledger.draw(edit self, node: Int, amount: Amount) -> Outcome {
  claim if (old @tree).is_sound() { @tree.is_sound() }
  claim if fails { identical(self, old self) }
  claim if (old @grant)?.node != node { fails Refusal.no_such_grant }

  // The grant is used up first, and all of the report that isn't refused is metered.
  claim if succeeds and old @grant is some(was) {
    @grant == Grant { ..was, held: was.held - result.covered }
      and result.covered == amount - beyond(was, amount)
      and only_usage_moved(old @tree, @tree, node, amount - result.refused, -result.covered)
  }

  // Only what's beyond the grant needs room, and the call fails only if not even 1 can be counted.
  claim if (old @tree).is_sound() and old @grant is some(was) and was.node == node {
    succeeds
        == ((old @tree).nodes.has(node) and (old @tree).fits(node, beyond(was, min(amount, 1))))
      and if succeeds {
        (old @tree).justifies(result, node, beyond(was, amount))
      } else {
        fails Refusal(refusal)
          and (old @tree).accounts_for(refusal, node, amount, beyond(was, amount))
      }
  }

  // If any of the report goes uncounted, a release has nothing to give back.
  claim if (old @tree).is_sound() and (old @tree).nodes.has(node) and (old @grant)?.node == node {
    is_counted_or_full(old @tree, @tree, node, amount)
      and (@tree.nodes[node].metered == (old @tree).nodes[node].metered + amount
        or @grant?.held == 0)
  }

  was = copy @grant else fail Refusal.no_such_grant
  if was.node != node { fail Refusal.no_such_grant }
  covered = min(amount, was.held)
  outcome = @tree.meter(node, amount, covered)
  @grant = Grant { ..was, held: was.held - covered }
  outcome
}

// Gives back what's left of the grant, and returns how much that was.
pub fn Ledger.release(edit self) -> Amount {
  claim if (old @tree).is_sound() { @tree.is_sound() }
  claim if fails { identical(self, old self) }
  claim if (old @tree).is_sound() {
    succeeds == (old @grant is some(was) and (old @tree).nodes.has(was.node))
  }

  claim if succeeds and old @grant is some(was) {
    result == was.held
      and @grant == Grant { ..was, held: 0 }
      and only_usage_moved(old @tree, @tree, was.node, 0, -was.held)
  }

  was = copy @grant else fail Refusal.no_such_grant
  @tree.release(was.node, was.held)
  @grant = Grant { ..was, held: 0 }
  was.held
}

// ## The rules for any change

// Each node's `held` moved by just as much as the grant's did on that node.
pub spec fn holds_follow_grant(was: Ledger, now: Ledger) -> Bool {
  every node: Int {
    held_at(now.tree, node) - held_at(was.tree, node)
      == share_of(now.grant, node) - share_of(was.grant, node)
  }
}

// A grant starts full, and is never refilled, moved, handed over or removed.
pub spec fn only_shrinks(was: Grant?, now: Grant?) -> Bool {
  match (was, now) {
    (some(a), some(b)) => b == Grant { ..a, held: b.held } and b.held <= a.held
    (none, some(b)) => b.held == b.amount
    (some(_), none) => false
    (none, none) => true
  }
}

// ## The harm that the rules are there to prevent

// No quota is stranded without a grant to release it, and no grant is without its quota. `grants`
// stands for all of a tree's, which no change ever loads.
pub proof fn open_grants_add_up(grants: Map<Int, Grant>, id: Int, was: Ledger, now: Ledger) {
  require adds_up(was.tree, grants) and was.grant == grants.get(id)
  require holds_follow_grant(was, now) and only_shrinks(was.grant, now.grant)
  claim adds_up(now.tree, with_grant(grants, id, now.grant))
  claim is_backed(was)
}

// A workload that was granted something isn't refused or charged again when it uses that.
pub fn granted_usage_is_paid_for(edit ledger: Ledger, amount: Amount) -> ProofOnly<Bool> {
  proved require ledger.tree.is_sound()
  proved require ledger.grant is some(grant)
    and ledger.tree.nodes.has(grant.node)
    and amount <= grant.held
  claim succeeds and result

  node = (ledger.grant else panic("there's a grant")).node
  _ = ledger.draw(node, amount)
  proof_only(every id, now in ledger.tree.nodes { now.own() == (old ledger).tree.nodes[id].own() })
}

// A job that runs over midnight keeps its grant, and can use all of it in the new month.
pub fn grant_outlasts_restart(edit ledger: Ledger, amount: Amount) -> Bool {
  proved require ledger.tree.is_sound()
  proved require ledger.grant is some(grant)
    and ledger.tree.nodes.has(grant.node)
    and amount <= grant.held
  claim succeeds and result

  node = (ledger.grant else panic("there's a grant")).node
  ledger.tree.restart()
  ledger.draw(node, amount).covered == amount and ledger.tree.nodes[node].metered == amount
}

// A job's node can't be removed from under it, so its grant can always be used or released.
pub fn open_grant_keeps_its_node(edit ledger: Ledger, id: Int) -> Bool {
  proved require is_backed(ledger)
  claim if succeeds { result }

  ledger.tree.remove(id)
  ledger.grant is not some(grant) or grant.node != id or grant.held == 0
}

// Nothing is counted at a node that's been removed, even by a late report that names its grant.
pub fn removed_node_gains_nothing(edit ledger: Ledger, id: Int, amount: Amount) -> Bool {
  claim if succeeds { result }

  ledger.tree.remove(id)
  removed = copy ledger
  ledger.tree.grant(id, amount) catch _ {}
  _ = ledger.tree.meter(id, amount, 0) catch _ {}
  _ = ledger.draw(id, amount) catch _ {}
  ledger == removed
}

// What was reported against a grant and what was released never come to more than it held, in
// either order, and a second release gets nothing.
pub fn nothing_comes_back_twice(
  edit ledger: Ledger,
  node: Int,
  early: Amount,
  late: Amount,
) -> Bool {
  claim if succeeds { result }

  held = ledger.grant?.held else return true
  drawn = ledger.draw(node, early).covered
  released = ledger.release()
  drawn + released == held and ledger.release() == 0 and ledger.draw(node, late).covered == 0
}

// The claims on a call say nothing of one that panics, so these rule that out.
pub fn any_request_is_answered(take tree: Tree, node: Int, holder: Str, amount: Amount) {
  proved require tree.is_sound()
  claim never panics

  var ledger = Ledger { tree }
  ledger.open(node, holder, amount)
}

pub fn any_report_is_answered(edit tree: Tree, node: Int, amount: Change) {
  proved require tree.is_sound()
  claim never panics

  _ = tree.meter(node, amount, 0)
}

pub fn any_draw_is_answered(edit ledger: Ledger, node: Int, amount: Amount) {
  proved require ledger.tree.is_sound() and is_backed(ledger)
  claim never panics

  _ = ledger.draw(node, amount)
}

pub fn any_release_is_answered(edit ledger: Ledger) {
  proved require ledger.tree.is_sound() and is_backed(ledger)
  claim never panics

  _ = ledger.release()
}

// ## Terms for the claims

// The part of a report that its grant doesn't cover.
spec fn beyond(grant: Grant, amount: Int) -> Int {
  if amount > grant.held { amount - grant.held } else { 0 }
}

spec fn held_at(tree: Tree, node: Int) -> Int { tree.nodes.get(node)?.held else 0 }

spec fn share_of(grant: Grant?, node: Int) -> Int {
  if grant is some(found) and found.node == node { found.held } else { 0 }
}

spec fn adds_up(tree: Tree, grants: Map<Int, Grant>) -> Bool {
  every node: Int {
    held_at(tree, node)
      == maps.sum(grants, grant => if grant.node == node { grant.held } else { 0 })
  }
}

// Whether the grant's node holds at least what the grant does.
spec fn is_backed(ledger: Ledger) -> Bool {
  ledger.grant is not some(grant) or grant.held <= held_at(ledger.tree, grant.node)
}

fn with_grant(grants: Map<Int, Grant>, id: Int, grant: Grant?) -> Map<Int, Grant> {
  var saved = copy grants
  if grant is some(found) { saved[id] = found }
  saved
}
