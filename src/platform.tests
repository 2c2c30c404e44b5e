// Starting the service with a new platform account.
import server/scenarios { anonymous, start }
import server/test_db
import ./scene {
  Org, join, log_in, login_of, new_org, new_org_of, password_of, refusal, with_server,
}

with scenarios

fn start_with_admin(name: Str) {
  start(["ADMIN_NAME={name}", "ADMIN_PASSWORD={password_of(name)}"])
}

fn id_of(name: Str) -> Text { anonymous().post("/login", login_of(name)).text_at("id") }

test "a new platform account takes over from one whose password is lost" {
  with_server(() => {
    (acme, beta, gamma) = (new_org(), new_org("Beta"), new_org("Gamma"))
    ((ann, ann_id), lost) = (join("ann"), id_of("platform"))
    expect acme.set_limit(acme.root, 100).status() == 200
    expect acme.set_role(ann_id, "admin").status() == 204
    for org in [beta, gamma] { expect org.set_role(ann_id, "owner").status() == 204 }
    expect ann.delete("{beta.path}/people/{lost}").status() == 204
    expect Org { ..gamma, client: ann }.set_role(lost, "finance").status() == 204

    start_with_admin("platform2")
    client = log_in("platform2")
    listed = client.get("/orgs")
    expect listed.int_at("items.size") == 1 and listed.text_at("items.0.name") == "Acme"
    for org in [beta, gamma] { expect client.get("{org.path}/nodes").status() == 404 }
    expect Org { ..acme, client }.set_limit(acme.root, 200).status() == 200
    expect client.delete("{acme.path}/people/{lost}").status() == 204

    start_with_admin("platform")
    expect log_in("platform").get("{acme.path}/nodes").status() == 404

    start_with_admin("ann")
    as_ann = Org { ..acme, client: ann }
    expect as_ann.set_limit(acme.root, 200).status() == 200
    expect refusal(as_ann.set_limit(acme.root, 201)) == "403 role"
    expect ann.post("/orgs", `{"name":"Mine"}`).status() == 403
  })
}

// Everyone's role in every organization.
fn seats() -> Set<Text> {
  rows = test_db.rows("select '/orgs/' || tenant || ' ' || who || ' ' || role from st_seat")
  Set.of(rows.map(row => row[0] else panic("a seat has no nulls")))
}

test "a new platform account owns just what some platform account did, and no other role changes" {
  with_server(() => {
    start_with_admin("second")
    (first, second, (ann, ann_id)) = (id_of("platform"), id_of("second"), join("ann"))
    (creator, roles) = (log_in("platform"), [none, some("finance"), some("admin"), some("owner")])
    var owned = List<Text>()
    for first_role in roles {
      for second_role in roles {
        made = new_org_of(creator, "Acme")
        expect made.set_role(ann_id, "owner").status() == 204
        org = Org { ..made, client: ann }
        expect ann.delete("{org.path}/people/{first}").status() == 204
        if first_role is some(role) { expect org.set_role(first, role).status() == 204 }
        if second_role is some(role) { expect org.set_role(second, role).status() == 204 }
        if first_role == "owner" or second_role == "owner" { owned.push(org.path) }
      }
    }

    var expected = seats()
    for taken in ["platform", "second", "SECOND", "ann"] {
      start_with_admin(taken)
      expect seats() == expected
    }

    start_with_admin("third")
    third = id_of("third")
    expected.extend(owned.map(path => "{path} {third} owner"))
    expect seats() == expected
  })
}

// A name is used only once, so an account that was saved without its seats would never get them.
test "a start that's tried again after any fault leaves the new account an owner" {
  set_time_limit(5m)
  with_server(() => {
    org = new_org()
    simulate(() => start_with_admin("second"))
    start_with_admin("second")
    expect Org { ..org, client: log_in("second") }.set_limit(org.root, 1).status() == 200
  })
}
