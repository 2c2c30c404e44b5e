// Organizations, and the departments and projects under them.
import json { Json }
import sql { Row }
import server/db { Tx }
import server/http { Created }
import server/row
import server/row_ids { Id }
import server/verbs { Verbs }
import ./access { Nodes, Staff }

pub fn add_routes(edit router: http.Router<Text>) { router.change("POST /orgs", add_organization) }

pub type Kind = organization | department | project
pub Kind is Json
pub Kind is Row

type Name = Text where 1 <= it.char_count() <= 100

data NewOrganization is Json { name: Name }

// An organization's id goes in each path, and `root` is the node at the top of its tree.
data AddedOrganization is Json { id: Text, root: Id<Nodes> }

fn add_organization(staff: Staff, edit tx: Tx, new: NewOrganization) -> Created<AddedOrganization> {
  org = access.new_organization(edit tx, staff)
  root = row.required(tx.execute_one<Id<Nodes>>("""
    insert into {access.editable_nodes(org)} (kind, name) values ({Kind.organization}, {new.name})
    returning id
    """))

  Created(AddedOrganization { id: org.id, root })
}
