// The rules of quota, on plain values. A Tree is one organization's quota of one resource.
import maps
import sql { Row }

// The largest whole number that every reader of JSON keeps exactly.
pub const max_amount = 9_007_199_254_740_991
pub type Amount = Int where 0 <= it <= max_amount

// One node's part of a Tree. Its own usage is `metered`, which agents have reported, plus `held`,
// which has been granted and not yet reported or released. `total` is its rolled-up usage.
pub data Quota {
  parent: Int?,
  limit: Amount = 0,
  reserve: Amount = 0,
  metered: Amount = 0,
  held: Amount = 0,
  total: Amount = 0,
}

pub Quota is Row { limit as "usage_limit" }

pub fn Quota.own(self) -> Int { @metered + @held }

// Borrowing is worked out and never stored, so it's paid back as soon as usage falls.
pub fn Quota.borrowed(self) -> Int {
  claim result == excess(@total, @limit)

  max(@total - @limit, 0)
}

// The keys are the nodes' ids.
pub data Tree { nodes: Map<Int, Quota> = Map() }

// ## The rules

fn Tree.usage_under(self, id: Int) -> i128 {
  maps.sum(@nodes, child => if child.parent == id { child.total } else { 0 })
}

fn Tree.lent_by(self, id: Int) -> i128 {
  maps.sum(@nodes, child => if child.parent == id { child.borrowed() } else { 0 })
}

fn Tree.handed_out_by(self, id: Int) -> i128 {
  maps.sum(@nodes, child => if child.parent == id { child.limit } else { 0 })
}

fn Tree.has_parents_first(self) -> Bool {
  every id, node in @nodes {
    if node.parent is some(parent) { 0 <= parent < id and @nodes.has(parent) } else { true }
  }
}

fn Tree.rolls_up(self) -> Bool {
  every id, node in @nodes { node.total == node.own() + @usage_under(id) }
}

fn Tree.borrows_within_reserves(self) -> Bool {
  every id, node in @nodes {
    @lent_by(id) <= node.reserve and (node.parent is not none or node.total <= node.limit)
  }
}

fn Tree.hands_out_within_limits(self) -> Bool {
  every id, node in @nodes { @handed_out_by(id) + node.reserve <= node.limit }
}

pub fn Tree.is_sound(self) -> Bool {
  @has_parents_first() and @rolls_up() and @borrows_within_reserves() and @hands_out_within_limits()
}

// The same as `is_sound`, which is too slow to run on a large tree at every change.
pub fn Tree.passes_check(self) -> Bool {
  claim result == @is_sound()

  sums = @sums_by_parent()
  @has_parents_first() and every id, node in @nodes {
    below = sums.get(id) else Sums {}
    node.total == node.own() + below.usage
      and below.borrowed <= node.reserve
      and (node.parent is not none or node.total <= node.limit)
      and below.limits + node.reserve <= node.limit
  }
}

data Sums { usage: i128 = 0, borrowed: i128 = 0, limits: i128 = 0 }

fn Tree.sums_by_parent(self) -> Map<Int, Sums> {
  claim every id: Int {
    below = result.get(id) else Sums {}
    below.usage == @usage_under(id)
      and below.borrowed == @lent_by(id)
      and below.limits == @handed_out_by(id)
  }

  var sums = Map<Int, Sums>()
  children = @nodes.values()
  for at, child in children {
    invariant every id: Int {
      below = sums.get(id) else Sums {}
      below.usage == children[..at].sum(done => if done.parent == id { done.total } else { 0 })
        and below.borrowed
          == children[..at].sum(done => if done.parent == id { done.borrowed() } else { 0 })
        and below.limits
          == children[..at].sum(done => if done.parent == id { done.limit } else { 0 })
    }

    edit below = sums.get_or_insert(child.parent else continue, Sums {})
    below.usage += child.total
    below.borrowed += child.borrowed()
    below.limits += child.limit
  }

  sums
}

// ## Refusals

pub type Refusal =
  | no_such_node
  | no_such_grant
  | over_allocated(Int)  // This node's reserve and its children's limits would exceed its limit.
  | reserve_in_use(Int)  // This node's children have borrowed more than the new reserve.
  | limit_in_use(Int)    // This node uses more than the new limit and what it could borrow.
  | ran_out(Room)        // This node, which is the one that asked or is above it, has too little.
  | frees_too_much(Int)  // This node has less metered usage than a report gives back.
  | is_root              // The organization itself can't be removed.
  | has_children(Int)    // This node can't be removed before its children.
  | in_use(Int)          // This node can't be removed while it has usage of its own.

// How much a node's rolled-up usage may grow, under its limit and by borrowing.
pub data Room { node: Int, available: Int }

// ## Changing nodes and limits

// Adds a node that has no limit and no usage.
pub fn Tree.add(edit self, id: Int, parent: Int?) {
  require not @nodes.has(id)
  require if parent is some(above) { 0 <= above < id and @nodes.has(above) }
  claim if (old self).is_sound() { @is_sound() }
  claim @nodes.get(id) == Quota { parent, limit: 0, reserve: 0, metered: 0, held: 0, total: 0 }
  claim every other: Int { other == id or @nodes.get(other) == (old @nodes).get(other) }

  @nodes[id] = Quota { parent }
}

// Removes a node that has no children and no usage, which frees its limit for its parent.
pub fn Tree.remove(edit self, id: Int) {
  claim if (old self).is_sound() { @is_sound() }
  claim if fails { identical(self, old self) }
  claim if succeeds { not @nodes.has(id) }
  claim every other: Int { other == id or @nodes.get(other) == (old @nodes).get(other) }
  claim succeeds == ((old self).obstacle_to_removing(id) is none)
  claim if fails {
    fails Refusal(refusal) and (old self).obstacle_to_removing(id) == refusal
  }

  // No usage is lost, and none of the node's limit is stranded.
  claim if (old self).is_sound() and succeeds and (old @nodes).get(id) is some(was) {
    was.total == 0
      and was.parent is some(parent)
      and @handed_out_by(parent) == (old self).handed_out_by(parent) - was.limit
  }

  node = @nodes.get(id) else fail Refusal.no_such_node
  if node.parent is none { fail Refusal.is_root }
  if @nodes.any((_, child) => child.parent == id) { fail Refusal.has_children(id) }
  if node.own() > 0 { fail Refusal.in_use(id) }
  @nodes.swap_remove(id)
}

// A limit may go below what the node uses if the parent's unused reserve covers the difference.
pub fn Tree.set_limit(edit self, id: Int, limit: Amount, reserve: Amount) {
  claim if (old self).is_sound() { @is_sound() }
  claim if fails { identical(self, old self) }
  claim if succeeds { @nodes[id] == Quota { ..(old @nodes)[id], limit, reserve } }
  claim every other: Int { other == id or @nodes.get(other) == (old @nodes).get(other) }
  claim (fails Refusal.no_such_node) == not (old @nodes).has(id)

  // A limit is refused only if it would break a rule, and the refusal says which, and where.
  claim if (old self).is_sound() and (old @nodes).has(id) {
    succeeds == (old self).with_limit(id, limit, reserve).is_sound()
  }

  claim if (old self).is_sound() and (old @nodes).has(id) and fails {
    fails Refusal(refusal) and (old self).with_limit(id, limit, reserve).shows(refusal, id)
  }

  was = copy @nodes.get(id) else fail Refusal.no_such_node
  now = Quota { ..was, limit, reserve }
  if @handed_out_by(id) + reserve > limit { fail Refusal.over_allocated(id) }
  if @lent_by(id) > reserve { fail Refusal.reserve_in_use(id) }
  if was.parent is some(parent) {
    above = @nodes[parent]
    if @handed_out_by(parent) - was.limit + limit + above.reserve > above.limit {
      fail Refusal.over_allocated(parent)
    }
  }

  if now.borrowed() > was.borrowed() + @unused_reserve(was.parent) { fail Refusal.limit_in_use(id) }
  @nodes[id] = now
}

// What the children of `parent` may still borrow. A root has nobody to borrow from.
fn Tree.unused_reserve(self, parent: Int?) -> i128 {
  id = parent else return 0
  @nodes[id].reserve - @lent_by(id)
}

// ## Changing usage

// Holds `amount` for a workload that's about to start.
pub fn Tree.grant(edit self, id: Int, amount: Amount) {
  claim if (old self).is_sound() { @is_sound() }
  claim if fails { identical(self, old self) }
  claim if succeeds { only_usage_moved(old self, self, id, 0, amount) }
  claim if (old self).is_sound() and (old @nodes).has(id) {
    succeeds == (old self).fits(id, amount)
  }

  claim if (old self).is_sound() and (old @nodes).has(id) and fails {
    fails Refusal.ran_out(room) and (old self).explains(room, id, amount)
  }

  if not @nodes.has(id) { fail Refusal.no_such_node }
  room = @least_room(id)
  if amount > room.available { fail Refusal.ran_out(room) }
  @move_usage(id, 0, amount)
}

// Gives back what's left of a grant.
pub fn Tree.release(edit self, id: Int, amount: Amount) {
  claim if (old self).is_sound() { @is_sound() }
  claim if fails { identical(self, old self) }
  claim if succeeds { only_usage_moved(old self, self, id, 0, -amount) }
  claim if (old self).is_sound() and (old @nodes).has(id) { succeeds }

  if not @nodes.has(id) { fail Refusal.no_such_node }
  proof less_always_fits(self, id, amount)
  @move_usage(id, 0, -amount)
}

// A change in usage, which is negative when something is freed.
pub type Change = Int where -max_amount <= it <= max_amount

// What became of a report. `covered` is the part that a grant already held. `refused` is the part
// that wasn't counted, and `ran_out` is the node that had no room for it.
pub data Outcome { covered: Amount, refused: Amount, ran_out: Int? }

// Records an agent's report, of which a grant already holds `covered`. The usage has happened, so
// it counts as far as it fits, and this fails for lack of room only if none of it does.
pub fn Tree.meter(edit self, id: Int, amount: Change, covered: Amount) -> Outcome {
  claim if (old self).is_sound() { @is_sound() }
  claim if fails { identical(self, old self) }
  claim if succeeds {
    result.covered == covered
      and only_usage_moved(old self, self, id, amount - result.refused, -covered)
  }

  claim if (old self).is_sound() and (old @nodes).get(id) is some(node) {
    succeeds == (node.metered + amount >= 0 and (old self).fits(id, min(amount, 1) - covered))
  }

  claim if (old self).is_sound() and succeeds { (old self).justifies(result, id, amount - covered) }
  claim if (old self).is_sound() and fails {
    fails Refusal(refusal) and (old self).accounts_for(refusal, id, amount, amount - covered)
  }

  claim if (old self).is_sound() and (old @nodes).has(id) and amount >= 0 {
    is_counted_or_full(old self, self, id, amount)
  }

  metered = @nodes.get(id)?.metered else fail Refusal.no_such_node
  if metered + amount < 0 { fail Refusal.frees_too_much(id) }
  room = @least_room(id)
  counted = min(amount, covered + room.available)
  if amount > 0 and counted == 0 { fail Refusal.ran_out(room) }

  @move_usage(id, counted, -covered)
  proof full_node_blocks_those_below(old self, self, id, room.node)
  ran_out: Int? = if counted < amount { room.node } else { none }
  Outcome { covered, refused: amount - counted, ran_out }
}

// Starts a new month, by taking away every node's metered usage.
pub fn Tree.restart(edit self) {
  claim if (old self).is_sound() { @is_sound() }
  claim only_metered_went(old self, self)

  // Nobody begins the month with more rolled-up usage, or more borrowed, than they ended the last.
  claim no_total_rose(old self, self)

  ids = @nodes.keys()
  for at, id in ids {
    invariant if (old self).is_sound() { @is_sound() }
    invariant no_total_rose(old self, self)
    invariant every key: Int {
      match ((old @nodes).get(key), @nodes.get(key)) {
        (some(was), some(now)) => now == Quota { ..was, metered: now.metered, total: now.total }
          and (now.metered == 0 or not ids[..at].has(key))
        (none, none) => true
        else => false
      }
    }

    metered = @nodes[id].metered
    proof less_always_fits(self, id, metered)
    @move_usage(id, -metered, 0)
  }
}

// Changes a node's own usage, and the totals from there up to the root.
fn Tree.move_usage(edit self, id: Int, metered: Change, held: Change) {
  require @nodes.has(id)
  proved require if @is_sound() { @fits(id, metered + held) }
  claim if (old self).is_sound() { @is_sound() }
  claim only_usage_moved(old self, self, id, metered, held)
  claim if metered + held <= 0 { no_total_rose(old self, self) }

  // A node whose room is all taken has none left.
  claim if (old self).is_sound() and metered + held >= 0 {
    every top: Int {
      if (old self).is_under(id, top) and (old self).would_overrun(top, metered + held + 1) {
        @would_overrun(top, 1)
      }
    }
  }

  was = copy @nodes[id]
  growth = metered + held
  proof stays_in_range(self, id, growth)
  @nodes[id] = Quota { ..was, metered: was.metered + metered, held: was.held + held }
  spec is_sound = (old self).is_sound()
  var next: Int? = id
  while next is some(at) {
    invariant only_usage_moved(old self, self, id, metered, held)
    invariant if growth <= 0 { no_total_rose(old self, self) }
    invariant if is_sound { @has_parents_first() and @hands_out_within_limits() }
    invariant if is_sound { @borrows_within_reserves() }

    // Only the next node's total is behind.
    invariant if is_sound {
      every key, node in @nodes {
        node.total + (if next == key { growth } else { 0 }) == node.own() + @usage_under(key)
      }
    }

    // What's still to be changed has the room that it had.
    invariant if is_sound and next is some(lowest) {
      @nodes.has(lowest) and (old self).fits(lowest, growth) and every key, node in @nodes {
        (key > lowest or node.total == (old @nodes)[key].total)
          and (key >= lowest or @lent_by(key) == (old self).lent_by(key))
      }
    }

    // A node whose room is all taken is either still to come, or has none left.
    invariant if is_sound and growth >= 0 {
      every top: Int {
        if (old self).is_under(id, top) and (old self).would_overrun(top, growth + 1) {
          (next is some(lowest) and (old self).is_under(lowest, top)) or @would_overrun(top, 1)
        }
      }
    }

    proof stays_in_range(old self, at, growth)
    prove @usage_under(at) >= 0
    prove if is_sound { 0 <= @nodes[at].total + growth <= max_amount }
    @nodes[at].total += growth
    next = @nodes[at].parent
  }
}

// Finds the node with the least room, from `id` up to the root. A tie goes to the nearest.
fn Tree.least_room(self, id: Int) -> Room {
  require @nodes.has(id)
  claim if @is_sound() { @is_under(id, result.node) and @has_exactly(result) }
  claim if @is_sound() { @is_tightest(result, id, 0) }
  claim if @is_sound() {
    every growth: Int { @fits(id, growth) == (growth <= result.available) }
  }

  var least = Room { node: id, available: @room_at(id) }, at = id
  while @nodes[at].parent is some(parent) {
    invariant if @is_sound() { @is_under(id, least.node) and @has_exactly(least) }
    invariant if @is_sound() { least.node >= at and @is_tightest(least, id, at) }
    invariant if @is_sound() {
      every top: Int {
        if @is_under(id, top) and top <= at { @is_under(at, top) }
      }
    }

    invariant if @is_sound() { @nodes.has(at) and not @would_overrun(at, least.available) }
    invariant if @is_sound() {
      every top: Int {
        if @is_under(at, top) { @is_under(id, top) }
      }
    }

    invariant if @is_sound() {
      every growth: Int {
        @fits(id, growth) == (growth <= least.available and @fits(at, growth))
      }
    }

    at = parent
    available = @room_at(at)
    if available < least.available { least = Room { node: at, available } }
  }

  least
}

fn Tree.room_at(self, id: Int) -> Int {
  require @nodes.has(id)

  node = @nodes[id]
  Int(max(node.limit - node.total, 0) + @unused_reserve(node.parent))
}

// ## The harm that the rules are there to prevent

// Nobody uses more than was set aside for them, and no usage is hidden from the level above.
pub proof fn no_child_runs_away(tree: Tree, id: Int, child: Quota, above: Int, parent: Quota) {
  require tree.is_sound() and tree.nodes.get(id) == child and tree.nodes.get(above) == parent
  require child.parent == above
  claim child.total <= child.limit + parent.reserve
  claim child.total <= parent.limit
  claim child.metered + child.held <= child.total <= parent.total
}

// Usage never goes uncounted while there's quota left to hand out. Whether a report of `used` was
// accepted or not, either all of it is metered, or the node can't be granted one more unit.
pub spec fn is_counted_or_full(was: Tree, now: Tree, id: Int, used: Int) -> Bool {
  before = was.nodes.get(id) else return false
  after = now.nodes.get(id) else return false
  counted = after.metered - before.metered
  counted == used or (0 <= counted < used and not now.fits(id, 1))
}

// The claims on a call say nothing of one that panics, so this rules that out.
pub fn any_limit_is_answered(edit tree: Tree, id: Int, limit: Amount, reserve: Amount) {
  proved require tree.is_sound()
  claim never panics

  tree.set_limit(id, limit, reserve)
}

pub fn any_removal_is_answered(edit tree: Tree, id: Int) {
  claim never panics

  tree.remove(id)
}

pub fn any_restart_is_answered(edit tree: Tree) {
  proved require tree.is_sound()
  claim never panics

  tree.restart()
}

proof fn stays_in_range(tree: Tree, id: Int, growth: Int) {
  claim if tree.is_sound() and tree.nodes.get(id) is some(node) and tree.fits(id, growth) {
    node.own() <= node.total and node.total + growth <= max_amount
  }
}

proof fn less_always_fits(tree: Tree, id: Int, amount: Amount) {
  claim if tree.is_sound() { tree.fits(id, -amount) }
  decreases max(id, 0)

  if tree.nodes.get(id)?.parent is some(parent) and 0 <= parent < id {
    less_always_fits(tree, parent, amount)
  }
}

proof fn full_node_blocks_those_below(was: Tree, now: Tree, id: Int, top: Int) {
  require every key: Int { was.nodes.get(key)?.parent == now.nodes.get(key)?.parent }
  claim if was.is_under(id, top) and now.would_overrun(top, 1) { not now.fits(id, 1) }
  decreases max(id, 0)

  if was.nodes.get(id)?.parent is some(parent) and 0 <= parent < id {
    full_node_blocks_those_below(was, now, parent, top)
  }
}

// ## Terms for the claims
// These are written from the spec's words, apart from the code that they judge.

spec fn excess(usage: Int, limit: Int) -> Int {
  if usage > limit { usage - limit } else { 0 }
}

// Whether the node would be over its limit by more than its parent's reserve can cover, beside what
// the other children have borrowed, if its rolled-up usage grew by `growth`.
spec fn Tree.would_overrun(self, id: Int, growth: Int) -> Bool {
  node = @nodes.get(id) else return false
  over = excess(node.total + growth, node.limit)
  parent = node.parent else return over > 0
  above = @nodes.get(parent) else return false
  over + @lent_by(parent) - excess(node.total, node.limit) > above.reserve
}

// The tree as it would be if a limit were set with no checks.
fn Tree.with_limit(self, id: Int, limit: Amount, reserve: Amount) -> Tree {
  var tree = copy self
  if @nodes.get(id) is some(node) { tree.nodes[id] = Quota { ..node, limit, reserve } }
  tree
}

// Whether the tree, in which the limit of `id` has been set, has the fault that `refusal`
// describes.
spec fn Tree.shows(self, refusal: Refusal, id: Int) -> Bool {
  node = @nodes.get(id) else return false
  match refusal {
    :over_allocated(named) => (named == id or node.parent == named)
      and @nodes.get(named) is some(giver)
      and @handed_out_by(named) + giver.reserve > giver.limit
    :reserve_in_use(named) => named == id and @lent_by(id) > node.reserve
    :limit_in_use(named) => named == id and node.total > node.limit and @would_overrun(id, 0)
    else => false
  }
}

// The first reason that applies, if the node can't be removed.
pub spec fn Tree.obstacle_to_removing(self, id: Int) -> Refusal? {
  node = @nodes.get(id) else return Refusal.no_such_node
  if node.parent is none { return Refusal.is_root }
  if not (every _, other in @nodes { other.parent != id }) { return Refusal.has_children(id) }
  if node.metered > 0 or node.held > 0 { return Refusal.in_use(id) }
  none
}

spec fn Tree.has_exactly(self, room: Room) -> Bool {
  not @would_overrun(room.node, room.available) and @would_overrun(room.node, room.available + 1)
}

// Whether `room` is a true reason to refuse `growth` at `id`, and says the most that would fit.
spec fn Tree.explains(self, room: Room, id: Int, growth: Int) -> Bool {
  @is_under(id, room.node)
    and @would_overrun(room.node, growth)
    and @fits(id, room.available)
    and not @fits(id, room.available + 1)
    and @has_exactly(room)
    and @is_tightest(room, id, 0)
}

// Whether each node from `id` upward has at least `room`, and those below the one that it names
// have more. A parent's id is less than its children's. Nodes above `highest` are left out.
spec fn Tree.is_tightest(self, room: Room, id: Int, highest: Int) -> Bool {
  every other: Int {
    if other >= highest and @is_under(id, other) {
      not @would_overrun(other, room.available + (if other > room.node { 1 } else { 0 }))
    }
  }
}

// Whether `refusal` is the right one for a change of `metered` at `id`, by which usage would grow
// by `growth`.
pub spec fn Tree.accounts_for(self, refusal: Refusal, id: Int, metered: Int, growth: Int) -> Bool {
  node = @nodes.get(id) else return refusal is :no_such_node
  if node.metered + metered < 0 { return refusal is :frees_too_much(named) and named == id }
  refusal is :ran_out(room) and @explains(room, id, growth)
}

// Whether `outcome` refuses just the part of `growth` that doesn't fit at `id`, and names the node
// that a refusal of all of it would.
pub spec fn Tree.justifies(self, outcome: Outcome, id: Int, growth: Int) -> Bool {
  node = outcome.ran_out else return outcome.refused == 0 and @fits(id, growth)
  outcome.refused > 0
    and 0 <= growth - outcome.refused <= max_amount
    and @explains(Room { node, available: growth - outcome.refused }, id, growth)
}

// Whether neither the node nor any above it would overrun.
pub spec fn Tree.fits(self, id: Int, growth: Int) -> Bool {
  decreases max(id, 0)

  if @would_overrun(id, growth) { return false }
  parent = @nodes.get(id)?.parent else return true
  not 0 <= parent < id or @fits(parent, growth)
}

// Whether `id` is `top` or one of its descendants.
spec fn Tree.is_under(self, id: Int, top: Int) -> Bool {
  claim if result { top <= id }
  decreases max(id, 0)

  if id == top { return true }
  parent = @nodes.get(id)?.parent else return false
  0 <= parent < id and @is_under(parent, top)
}

// Whether one node's own usage moved by exactly these amounts, and all else but totals is as it
// was.
pub spec fn only_usage_moved(was: Tree, now: Tree, id: Int, metered: Int, held: Int) -> Bool {
  every key: Int {
    match (was.nodes.get(key), now.nodes.get(key)) {
      (some(a), some(b)) => a.parent == b.parent
        and a.limit == b.limit
        and a.reserve == b.reserve
        and b.metered == a.metered + (if key == id { metered } else { 0 })
        and b.held == a.held + (if key == id { held } else { 0 })
      (none, none) => key != id
      else => false
    }
  }
}

// Whether no node has any metered usage left, and all else but totals is as it was.
pub spec fn only_metered_went(was: Tree, now: Tree) -> Bool {
  every key: Int {
    match (was.nodes.get(key), now.nodes.get(key)) {
      (some(a), some(b)) => b == Quota { ..a, metered: 0, total: b.total }
      (none, none) => true
      else => false
    }
  }
}

spec fn no_total_rose(was: Tree, now: Tree) -> Bool {
  every id, after in now.nodes {
    was.nodes.get(id) is some(before) and after.total <= before.total
  }
}
