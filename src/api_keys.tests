import tasks
import server/scenarios { checkpoint }
import ./scene { Org, join, new_org, sample, stored_usage, with_server }

with scenarios

test "a key works in its own organization, until it's revoked" {
  with_server(() => {
    ((org, ids), other) = (sample(), new_org("Other"))
    agent = org.as_new_key("meter")
    expect agent.client.get("{org.path}/nodes").status() == 200
    expect agent.client.get("{other.path}/nodes").status() == 404

    id = org.client.get("{org.path}/keys").text_at("items.0.id")
    expect org.client.delete("{other.path}/keys/{id}").status() == 404
    expect org.client.delete("{org.path}/keys/{id}").status() == 204
    expect agent.report(ids.search, 1).status() == 401
  })
}

test "a key outlasts its creator" {
  with_server(() => {
    (org, ids) = sample()
    (ann, id) = join("ann")
    _ = org.set_role(id, "admin")
    agent = Org { ..org, client: ann }.as_new_key("meter", password_from: "ann")

    changed = ann.post("/password", `{"password":"ann has a password","new_password":"a new one!"}`)
    expect changed.status() == 200 and agent.report(ids.search, 1).status() == 200
    expect org.set_role(id, "finance").status() == 204
    expect agent.report(ids.search, 1).status() == 200
    expect org.client.delete("{org.path}/people/{id}").status() == 204
    expect agent.report(ids.search, 1).int_at("own") == 3

    // The organization can still see it and revoke it.
    key = org.client.get("{org.path}/keys").text_at("items.0.id")
    expect org.client.delete("{org.path}/keys/{key}").status() == 204
    expect agent.report(ids.search, 1).status() == 401
  })
}

test "a revoked key's grant stays open until an admin releases it" {
  with_server(() => {
    (org, ids) = sample()
    workload = org.as_new_key("workload")
    grant = workload.ask(ids.search, 5).int_at("id")
    key = org.client.get("{org.path}/keys").text_at("items.0.id")
    expect org.client.delete("{org.path}/keys/{key}").status() == 204
    expect workload.release(grant).status() == 401
    expect stored_usage() == "0/5 0/5 5/5 0/0"

    expect org.as_new_person("ann", "admin").release(grant).status() == 204
    expect stored_usage() == "0/0 0/0 0/0 0/0"
  })
}

test "making a key takes an admin and their password" {
  with_server(() => {
    org = new_org()
    expect org.add_key("meter", password_from: "someone else").status() == 403
    expect org.as_new_person("fay", "finance").add_key("meter", password_from: "fay").status()
      == 403
  })
}

test "keys and people don't share roles or routes" {
  with_server(() => {
    org = new_org()
    expect org.add_key("admin").text_at("error") == "wrong_role"
    expect org.set_role(join("ann").1, "meter").text_at("error") == "wrong_role"

    seat = "key:{org.add_key("meter").text_at("id")}"
    expect org.set_role(seat, "admin").status() == 404
    expect org.client.delete("{org.path}/people/{seat}").status() == 404
    expect org.client.get("{org.path}/people").int_at("items.size") == 1
  })
}

test "a workload sees and releases only its own grants, and an admin anyone's" {
  with_server(() => {
    (org, ids) = sample()
    (first, second) = (org.as_new_key("workload"), org.as_new_key("workload"))
    (a, b) = (first.ask(ids.search, 5).int_at("id"), first.ask(ids.search, 7).int_at("id"))
    expect second.client.get("{org.path}/grants").int_at("items.size") == 0
    expect second.client.delete("{org.path}/grants/{a}").status() == 404
    expect org.as_new_key("meter").report(ids.search, 1, a).int_at("from_grant") == 1

    expect first.client.delete("{org.path}/grants/{a}").status() == 204
    expect org.client.delete("{org.path}/grants/{b}").status() == 204
    expect stored_usage() == "0/1 0/1 1/1 0/0"
  })
}

test "a key is revoked while it's reporting, with no deadlock" {
  with_server(() => {
    (org, ids) = sample()
    agent = org.as_new_key("meter")
    id = org.client.get("{org.path}/keys").text_at("items.0.id")
    since = checkpoint()
    (reports, revoked) = tasks.all(
      () => tasks.map_index(3, _ => agent.report(ids.search, 1).status()),
      () => org.client.delete("{org.path}/keys/{id}").status(),
    )
    expect revoked == 204 and not since.was_logged("deadlock")

    saved = reports.count(status => status == 200)
    expect reports.all(status => status is 200 | 401)
    expect agent.report(ids.search, 1).status() == 401
    expect stored_usage() == "0/{saved} 0/{saved} {saved}/{saved} 0/0"
  })
}

test "an admin who's demoted while waiting for a key's writes doesn't revoke it" {
  with_server(() => {
    ((org, ids), (ann, ann_id)) = (sample(), join("ann"))
    _ = org.set_role(ann_id, "admin")
    agent = org.as_new_key("meter")
    id = org.client.get("{org.path}/keys").text_at("items.0.id")
    (revoked, demoted, _) = tasks.all(
      () => ann.delete("{org.path}/keys/{id}").status(),
      () => org.set_role(ann_id, "finance").status(),
      () => tasks.map_index(3, _ => agent.report(ids.search, 1).status()),
    )
    expect demoted == 204 and revoked == 403
    expect agent.report(ids.search, 1).int_at("own") == 4
  })
}

test "a label with a NUL is refused before it reaches the database" {
  with_server(() => {
    (org, since) = (new_org(), checkpoint())
    body = `{"label":"a\u0000b","role":"meter","password":"platform has a password"}`
    expect org.client.post("{org.path}/keys", body).status() == 400
    expect not since.was_logged("error")
  })
}
