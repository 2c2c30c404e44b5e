import tasks
import server/scenarios { anonymous }
import server/test_db
import ./scene { Org, join, log_in, new_org, sample, with_server }

with scenarios

test "an account reaches an organization only while it's in it" {
  with_server(() => {
    (org, (ann, id)) = (new_org(), join("ann"))
    expect ann.post("/orgs", `{"name":"Mine"}`).status() == 403
    expect ann.get("{org.path}/nodes").status() == 404

    expect org.set_role(id, "finance").status() == 204
    expect ann.get("{org.path}/nodes/{org.root}/rollup").status() == 200
    expect org.client.get("{org.path}/people").int_at("items.size") == 2

    // The rollup is in the cache by now.
    expect org.client.delete("{org.path}/people/{id}").status() == 204
    expect ann.get("{org.path}/nodes/{org.root}/rollup").status() == 404
    expect org.set_role("nobody", "finance").status() == 404
  })
}

test "an admin shares out the organization's limit, and only an owner changes it" {
  with_server(() => {
    (org, ids) = sample()
    admin = org.as_new_person("ann", "admin")
    expect admin.set_limit(ids.research, 70, 10).status() == 200
    expect admin.set_limit(org.root, 100, 30).status() == 200
    expect admin.set_limit(org.root, 101).status() == 403
    expect org.as_new_person("fay", "finance").set_limit(ids.ads, 1).status() == 403
  })
}

test "an admin can't make or remove an owner" {
  with_server(() => {
    org = new_org()
    owner_id = org.client.get("{org.path}/people").text_at("items.0.id")
    (admin, (_, bo)) = (org.as_new_person("ann", "admin"), join("bo"))
    expect admin.set_role(bo, "owner").status() == 403
    expect admin.set_role(owner_id, "finance").status() == 403
    expect admin.client.delete("{org.path}/people/{owner_id}").status() == 403
    expect admin.set_role(bo, "admin").status() == 204
    expect org.set_role(owner_id, "admin").text_at("error") == "own_role"
  })
}

test "two owners who remove each other at once leave one" {
  with_server(() => {
    org = new_org()
    first = org.client.get("{org.path}/people").text_at("items.0.id")
    (ann, second) = join("ann")
    _ = org.set_role(second, "owner")
    (a, b) = simulate(
      only: [],
      () => tasks.all(
        () => org.client.delete("{org.path}/people/{second}").status(),
        () => ann.delete("{org.path}/people/{first}").status(),
      ),
    )
    expect [a, b].sorted() == [204, 404]
    expect test_db.rows("select role from st_seat") == [["owner"]]
  })
}

test "a new password ends the other sessions, and logging out ends this one" {
  with_server(() => {
    ((ann, _), elsewhere) = (join("ann"), log_in("ann"))
    changed =
      ann.post("/password", `{"password":"ann has a password","new_password":"a better one"}`)
    expect elsewhere.get("/orgs").status() == 401

    again = anonymous().with_login(changed)
    expect again.post("/logout", "").status() == 204
    expect again.get("/orgs").status() == 401
  })
}

// The access test can't try this route in full, since the platform team uses it in the set-up.
test "nobody below an admin, or outside the organization, can give anyone a role" {
  with_server(() => {
    (org, other, (_, member), (_, stranger)) = (new_org(), new_org("Other"), join("cy"), join("di"))
    expect org.set_role(member, "finance").status() == 204
    callers = [
      (org.as_new_person("fay", "finance").client, 403),
      (other.as_new_person("bo", "owner").client, 404),
      (org.as_new_key("meter").client, 401),
      (org.as_new_key("workload").client, 401),
      (org.as_new_key("dashboard").client, 401),
    ]

    seats = test_db.rows("select tenant, who, role from st_seat order by tenant, who")
    for (client, status) in callers {
      for id in [member, stranger] {
        for role in ["finance", "admin", "owner"] {
          expect Org { ..org, client }.set_role(id, role).status() == status
        }
      }
    }

    expect test_db.rows("select tenant, who, role from st_seat order by tenant, who") == seats
  })
}
