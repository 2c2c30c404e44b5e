// The people in an organization, and their roles.
import error
import json { Json }
import sql { Row }
import server/db { Page, Tx }
import server/http
import server/verbs { Verbs }
import ./access { Member, Role }
import ./paging { Paging }

pub fn add_routes(edit router: http.Router<Text>) {
  router.query("GET /orgs/:org/people", list_people)
  router.change("PUT /orgs/:org/people/:id", set_role)
  router.change("DELETE /orgs/:org/people/:id", remove_person)
}

pub data Person is Json, Row { id: Text, name: Text, role: Role }

fn list_people(member: Member, edit tx: Tx, paging: Paging) -> Page<Person> {
  people: sql.Rows<Person> = """
    select account.id, account.name, seat.role
    from {access.seats(member)} seat
    join {access.account_names(member)} account on account.id = seat.who
    """
  tx.page<Person>(people, "id", paging.page())
}

data NewRole is Json { role: Role }

// People are added by their account's id, since anyone can take a name that isn't in use.
fn set_role(member: Member, edit tx: Tx, id: Str, new: NewRole) {
  seats = editable_seat(edit tx, member, id)
  member.must_manage(new.role)
  error.check(not new.role.is_for_keys, "that role is for keys", code: "wrong_role")
  tx.execute("""
    insert into {seats} (who, role) values ({id}, {new.role})
    on conflict (tenant, who) do update set role = excluded.role
    """)
}

fn remove_person(member: Member, edit tx: Tx, id: Str) {
  seats = editable_seat(edit tx, member, id)
  tx.must_change("delete from {seats} where who = {id}")
}

// Only an owner can change an owner, and nobody can change themselves. Since an organization's
// changes take turns, it always has an owner.
fn editable_seat(edit tx: Tx, member: Member, id: Str) -> sql.Writable<access.Seats> {
  seats = access.seats(member)

  // A key has a seat too, but no account.
  _ = error.found(tx.one<Text>("select id from {access.account_names(member)} where id = {id}"))
  if id == member.id {
    fail error.forbidden("you can't change your own role", code: "own_role")
  }

  if tx.one<Role>("select role from {seats} where who = {id}") is some(role) {
    member.must_manage(role)
  }

  seats
}
