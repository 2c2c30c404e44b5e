// Starting the service with a new platform account.
import server/scenarios { anonymous, start }
import ./scene { Org, join, log_in, login_of, new_org, password_of, refusal, with_server }

with scenarios

fn start_with_admin(name: Str) {
  start(["ADMIN_NAME={name}", "ADMIN_PASSWORD={password_of(name)}"])
}

fn id_of(name: Str) -> Text { anonymous().post("/login", login_of(name)).text_at("id") }

test "a new platform account takes over from one whose password is lost" {
  with_server(() => {
    (acme, beta, gamma) = (new_org(), new_org("Beta"), new_org("Gamma"))
    ((ann, ann_id), lost) = (join("ann"), id_of("platform"))
    expect acme.set_limit(acme.root, 100).status() == 200
    expect acme.set_role(ann_id, "admin").status() == 204
    for org in [beta, gamma] { expect org.set_role(ann_id, "owner").status() == 204 }
    expect ann.delete("{beta.path}/people/{lost}").status() == 204
    expect Org { ..gamma, client: ann }.set_role(lost, "finance").status() == 204

    start_with_admin("platform2")
    client = log_in("platform2")
    listed = client.get("/orgs")
    expect listed.int_at("items.size") == 1 and listed.text_at("items.0.name") == "Acme"
    for org in [beta, gamma] { expect client.get("{org.path}/nodes").status() == 404 }
    expect Org { ..acme, client }.set_limit(acme.root, 200).status() == 200
    expect client.delete("{acme.path}/people/{lost}").status() == 204

    start_with_admin("platform")
    expect log_in("platform").get("{acme.path}/nodes").status() == 404

    start_with_admin("ann")
    as_ann = Org { ..acme, client: ann }
    expect as_ann.set_limit(acme.root, 200).status() == 200
    expect refusal(as_ann.set_limit(acme.root, 201)) == "403 role"
    expect ann.post("/orgs", `{"name":"Mine"}`).status() == 403
  })
}
