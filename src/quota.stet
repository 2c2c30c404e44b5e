// The rules of quota, on plain values. A Tree is one organization's quota of one resource.
import maps
import sql { Row }

// The largest whole number that every reader of JSON keeps exactly.
pub const max_amount = 9_007_199_254_740_991
pub type Amount = Int where 0 <= it <= max_amount

// One node's part of a Tree. Its own usage is `metered`, which agents have reported, plus `held`,
// which has been granted and not yet reported or released. `total` is its rolled-up usage.
pub data Quota {
  parent: Int?,
  limit: Amount = 0,
  reserve: Amount = 0,
  metered: Amount = 0,
  held: Amount = 0,
  total: Amount = 0,
}

pub Quota is Row { limit as "usage_limit" }

pub fn Quota.own(self) -> Int { @metered + @held }

// Borrowing is worked out and never stored, so it's paid back as soon as usage falls.
pub fn Quota.borrowed(self) -> Int { max(@total - @limit, 0) }

// The keys are the nodes' ids.
pub data Tree { nodes: Map<Int, Quota> = Map() }

// ## The rules

fn Tree.usage_under(self, id: Int) -> i128 {
  maps.sum(@nodes, child => if child.parent == id { child.total } else { 0 })
}

fn Tree.lent_by(self, id: Int) -> i128 {
  maps.sum(@nodes, child => if child.parent == id { child.borrowed() } else { 0 })
}

fn Tree.handed_out_by(self, id: Int) -> i128 {
  maps.sum(@nodes, child => if child.parent == id { child.limit } else { 0 })
}

fn Tree.has_parents_first(self) -> Bool {
  every id, node in @nodes {
    if node.parent is some(parent) { parent < id and @nodes.has(parent) } else { true }
  }
}

fn Tree.rolls_up(self) -> Bool {
  every id, node in @nodes { node.total == node.own() + @usage_under(id) }
}

fn Tree.borrows_within_reserves(self) -> Bool {
  every id, node in @nodes {
    @lent_by(id) <= node.reserve and (node.parent is not none or node.total <= node.limit)
  }
}

fn Tree.hands_out_within_limits(self) -> Bool {
  every id, node in @nodes { @handed_out_by(id) + node.reserve <= node.limit }
}

pub fn Tree.is_sound(self) -> Bool {
  @has_parents_first() and @rolls_up() and @borrows_within_reserves() and @hands_out_within_limits()
}

// ## Refusals

pub type Refusal =
  | no_such_node
  | over_allocated(Int)  // This node's reserve and its children's limits would exceed its limit.
  | reserve_in_use(Int)  // This node's children have borrowed more than the new reserve.
  | limit_in_use(Int)    // This node uses more than the new limit and what it could borrow.

// ## Changing limits

// Adds a node that has no limit and no usage.
pub fn Tree.add(edit self, id: Int, parent: Int?) {
  require not @nodes.has(id)
  require if parent is some(above) { above < id and @nodes.has(above) }
  claim if (old self).is_sound() { @is_sound() }

  @nodes[id] = Quota { parent }
}

// A limit may go below what the node uses if the parent's unused reserve covers the difference.
pub fn Tree.set_limit(edit self, id: Int, limit: Amount, reserve: Amount) {
  claim if (old self).is_sound() { @is_sound() }
  claim if fails { identical(self, old self) }
  claim if succeeds { @nodes[id] == Quota { ..(old @nodes)[id], limit, reserve } }
  claim every other: Int { other == id or @nodes.get(other) == (old @nodes).get(other) }

  was = copy @nodes.get(id) else fail Refusal.no_such_node
  now = Quota { ..was, limit, reserve }
  if @handed_out_by(id) + reserve > limit { fail Refusal.over_allocated(id) }
  if @lent_by(id) > reserve { fail Refusal.reserve_in_use(id) }
  if was.parent is some(parent) {
    above = @nodes[parent]
    if @handed_out_by(parent) - was.limit + limit + above.reserve > above.limit {
      fail Refusal.over_allocated(parent)
    }
  }

  if now.borrowed() > was.borrowed() + @unused_reserve(was.parent) { fail Refusal.limit_in_use(id) }
  @nodes[id] = now
}

// What the children of `parent` may still borrow. A root has nobody to borrow from.
fn Tree.unused_reserve(self, parent: Int?) -> i128 {
  id = parent else return 0
  @nodes[id].reserve - @lent_by(id)
}
