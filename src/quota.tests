const org = 1
const department = 2
const search = 3
const ads = 4

// The organization has 100. Its department has 60, of which 10 is reserve, and two projects of 20.
fn sample() -> Tree {
  var tree = Tree {}
  tree.add(org, none)
  tree.add(department, org)
  tree.add(search, department)
  tree.add(ads, department)
  tree.set_limit(org, 100, 0)
  tree.set_limit(department, 60, 10)
  tree.set_limit(search, 20, 0)
  tree.set_limit(ads, 20, 0)
  tree
}

test "a parent hands out no more than its limit, less its reserve" {
  var tree = sample()
  expect tree.set_limit(search, 31, 0) fails :over_allocated(2)
  expect tree.set_limit(department, 49, 10) fails :over_allocated(2)
  expect tree.set_limit(department, 60, 21) fails :over_allocated(2)
  expect tree.set_limit(9, 0, 0) fails :no_such_node
  expect tree == sample()

  tree.set_limit(search, 30, 0)
  expect tree.is_sound()
}

test "each way of breaking a rule makes a tree unsound" {
  var tree = sample()
  match each(0..5) {
    0 => tree.nodes[search].held = 1
    1 => tree.nodes[search].limit = 31
    2 => tree.nodes[search].parent = ads
    3 => {
      tree.nodes[search].held = 31
      for id in [search, department, org] { tree.nodes[id].total = 31 }
    }
    else => {
      tree.nodes[org].held = 101
      tree.nodes[org].total = 101
    }
  }

  expect not tree.is_sound() and not tree.passes_check()
}

test "a burst borrows the parent's unused reserve, and no more" {
  var tree = sample()
  tree.grant(search, 26)
  expect tree.nodes[search].borrowed() == 6 and tree.nodes[org].total == 26

  // The organization's spare 40 isn't reserve, and a sibling's unused limit can't be borrowed.
  expect tree.grant(search, 5) fails :ran_out(Room { node: 3, available: 4 })
  expect tree.grant(ads, 25) fails :ran_out(Room { node: 4, available: 24 })

  tree.release(search, 6)
  tree.grant(ads, 30)
}

test "a project that's within its limit is refused if its department has run out" {
  var tree = sample()
  expect tree.meter(department, 55, 0).refused == 0
  expect tree.grant(search, 6) fails :ran_out(Room { node: 2, available: 5 })

  // Now the department can borrow from the organization.
  tree.set_limit(org, 100, 1)
  tree.grant(search, 6)
  expect tree.nodes[department].borrowed() == 1
}

test "limits and reserves can't be taken from under what's in use" {
  var tree = sample()
  tree.grant(search, 26)
  expect tree.set_limit(department, 60, 5) fails :reserve_in_use(2)
  expect tree.set_limit(search, 15, 0) fails :limit_in_use(3)
  tree.set_limit(search, 16, 0)
  expect tree.nodes[search].borrowed() == 10
}

test "a report can't free what a grant holds" {
  var tree = sample()
  tree.grant(search, 10)
  expect tree.meter(search, 4, 4).refused == 0
  expect tree.meter(search, -5, 0) fails :frees_too_much(3)
  expect tree.meter(search, -4, 0).refused == 0
  expect tree.nodes[org].total == 6
}

test "a restart takes away metered usage and pays back borrowing, and leaves what grants hold" {
  var tree = sample(), expected = sample()
  tree.grant(ads, 22)
  for (id, amount) in [(search, 28), (department, 3), (org, 5)] {
    expect tree.meter(id, amount, 0).refused == 0
  }

  tree.restart()
  expected.grant(ads, 22)
  expect tree == expected
  expect tree.nodes[org].total == 22 and tree.nodes[search].borrowed() == 0
}

test "a removal is refused for the first reason that applies, and changes nothing" {
  var tree = sample()
  tree.grant(search, 1)
  for id in [org, department, ads] { expect tree.meter(id, 1, 0).refused == 0 }
  before = copy tree

  expect tree.remove(9) fails :no_such_node
  expect tree.remove(org) fails :is_root
  expect tree.remove(department) fails :has_children(2)
  expect tree.remove(search) fails :in_use(3)
  expect tree.remove(ads) fails :in_use(4)
  expect tree == before
}

test "a removed node's limit can be handed out again, and nothing else changes" {
  var tree = sample()
  tree.grant(ads, 25)
  before = copy tree

  tree.remove(search)
  expect tree.is_sound() and tree.nodes.size == 3
  expect every id, node in tree.nodes { node == before.nodes[id] }
  expect tree.grant(search, 1) fails :no_such_node
  expect tree.set_limit(ads, 51, 0) fails :over_allocated(2)
  tree.set_limit(ads, 50, 0)
}

test "the largest amounts don't overflow" {
  var tree = sample()
  for id in [search, ads, department] { tree.set_limit(id, 0, 0) }
  tree.set_limit(org, max_amount, max_amount)
  tree.grant(department, max_amount)
  expect tree.grant(department, max_amount) fails :ran_out(Room { available: 0, .. })
  expect tree.meter(department, max_amount, max_amount).refused == 0
  expect tree.meter(department, -max_amount, 0).refused == 0
  expect tree.nodes[org].total == 0
}
