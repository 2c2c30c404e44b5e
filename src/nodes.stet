// Organizations, and the departments and projects under them.
import error
import json { Json }
import sql { Row }
import unicode
import server/db { Page, Tx }
import server/http { Created, SignedIn }
import server/row
import server/row_ids { Id }
import server/verbs { Verbs }
import ./access { Member, Nodes, Staff }
import ./months
import ./restarts
import ./trees { Resource }
import ./paging { Paging }

pub fn add_routes(edit router: http.Router<Text>) {
  router.change("POST /orgs", add_organization)
  router.read("GET /orgs", list_organizations)
  router.change("POST /orgs/:org/nodes", add_node)
  router.change("DELETE /orgs/:org/nodes/:node", remove_node)
  router.with(access.keys_too, group => group.query("GET /orgs/:org/nodes", list_nodes))
}

// Each change to usage loads all of an organization's nodes, so their number is limited.
const max_nodes = 1_000

pub type Kind = organization | department | project
pub Kind is Json
pub Kind is Row

// `org` goes in each path. An organization is itself a node, which has no parent.
pub data Node { id: Id<Nodes>, org: Text, parent: Int?, kind: Kind, name: Text }
pub Node is Json { writes_null = true }
pub Node is Row

// A refusal tells what ran out by its name. `is_blank` would also refuse zero-width characters,
// which aren't white space.
type Name = Text
  where 1 <= it.char_count() <= 100,
    not unicode.trim(it).is_empty(), "can't be all white space",
    not it.chars.any(is_control), "can't have a control character"

fn is_control(char: Char) -> Bool { Int(char) is 0..=0x1F | 0x7F..=0x9F }

data NewOrganization is Json { name: Name }

fn add_organization(staff: Staff, edit tx: Tx, new: NewOrganization) -> Created<Node> {
  owner = access.new_organization(edit tx, staff)
  Created(insert(edit tx, owner, none, :organization, new.name))
}

fn list_organizations(caller: SignedIn<Text>, paging: Paging) -> Page<Node> {
  roots = access.nodes_of_own_organizations(caller).where("parent is null")
  db.page<Node>(roots, "id", paging.page())
}

table can_contain(parent: Kind, child: Kind) -> Bool {
  :project | _             => false
  _        | :organization => false
  _        | _             => true
}

data NewNode is Json { parent: Int, kind: Kind, name: Name }

fn add_node(member: Member, edit tx: Tx, new: NewNode) -> Created<Node> {
  nodes = access.editable_nodes(member)
  parent = error.found(tx.find<Node>(nodes, new.parent))
  if not can_contain(parent.kind, new.kind) {
    fail error.bad_request("that kind of node can't go under this parent", code: "wrong_kind")
  }

  if row.required(tx.one<Int>("select count(*) from {nodes}")) >= max_nodes {
    fail error.conflict("the organization has too many nodes", code: "too_many_nodes")
  }

  Created(insert(edit tx, member, new.parent, new.kind, new.name))
}

fn insert(edit tx: Tx, member: Member, parent: Int?, kind: Kind, name: Str) -> Node {
  node = tx.execute_one<Node>("""
    insert into {access.editable_nodes(member)} (parent, kind, name)
    values ({parent}, {kind}, {name})
    on conflict (org, parent, name) where removed_in is null do nothing returning *
    """)
    else fail error.conflict("the parent has a child of that name", code: "name_taken")

  id = node.id.value
  for resource in Resource.all {
    turn = restarts.begin_turn(edit tx, member, :manage, resource)
    trees.update_nodes_and_limits(edit tx, turn, tree => tree.add(id, parent))
  }

  node
}

// If any resource's tree refuses, the transaction takes back what was done to the others.
fn remove_node(member: Member, edit tx: Tx, node: Int) {
  for resource in Resource.all {
    turn = restarts.begin_turn(edit tx, member, :manage, resource)
    trees.update_nodes_and_limits(edit tx, turn, tree => tree.remove(node))
  }

  mark_removed(edit tx, member, node)
}

// Reports on later months leave the node out. So even if the clock has been set back, its month is
// no earlier than any that has its figures or lists its children.
fn mark_removed(edit tx: Tx, member: Member, id: Int) {
  org = access.organization_for(member, :manage)
  now = months.for_change(edit tx, org)
  tx.must_change("""
    update {access.editable_nodes(member)} set removed_in = greatest(
      {now.first_day()}::date,
      (select max(m.month) from {access.history_of(org)} m where m.node = {id}),
      (select max(c.removed_in) from {access.nodes_even_if_removed(org)} c where c.parent = {id}))
    where id = {id}
    """)
}

fn list_nodes(member: Member, edit tx: Tx, paging: Paging) -> Page<Node> {
  tx.page<Node>(access.nodes(member), "id", paging.page())
}
