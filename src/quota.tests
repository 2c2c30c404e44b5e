const org = 1
const department = 2
const search = 3
const ads = 4

// The organization has 100. Its department has 60, of which 10 is reserve, and two projects of 20.
fn sample() -> Tree {
  var tree = Tree {}
  tree.add(org, none)
  tree.add(department, org)
  tree.add(search, department)
  tree.add(ads, department)
  tree.set_limit(org, 100, 0)
  tree.set_limit(department, 60, 10)
  tree.set_limit(search, 20, 0)
  tree.set_limit(ads, 20, 0)
  tree
}

test "a parent hands out no more than its limit, less its reserve" {
  var tree = sample()
  expect tree.set_limit(search, 31, 0) fails :over_allocated(2)
  expect tree.set_limit(department, 49, 10) fails :over_allocated(2)
  expect tree.set_limit(department, 60, 21) fails :over_allocated(2)
  expect tree.set_limit(9, 0, 0) fails :no_such_node
  expect tree == sample()

  tree.set_limit(search, 30, 0)
  expect tree.is_sound()
}

test "each way of breaking a rule makes a tree unsound" {
  var tree = sample()
  match each(0..5) {
    0 => tree.nodes[search].held = 1
    1 => tree.nodes[search].limit = 31
    2 => tree.nodes[search].parent = ads
    3 => {
      tree.nodes[search].held = 31
      for id in [search, department, org] { tree.nodes[id].total = 31 }
    }
    else => {
      tree.nodes[org].held = 101
      tree.nodes[org].total = 101
    }
  }

  expect not tree.is_sound()
}
