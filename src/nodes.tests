import json
import server/scenarios { anonymous, checkpoint }
import server/test_db
import ./scene { log_in, new_org, with_server }

with scenarios

test "the platform team creates an organization" {
  with_server(() => {
    expect anonymous().post("/orgs", `{"name":"Acme"}`).status() == 401
    expect log_in("platform").post("/orgs", `{"name":""}`).status() == 400
    expect log_in("platform").post("/orgs", `{"name":"Acme"}`).status() == 201
    expect test_db.rows("select kind, name from node") == [["organization", "Acme"]]
  })
}

test "departments nest, and a project has no children" {
  with_server(() => {
    org = new_org()
    lab = org.add(org.add(org.root, "department", "Research"), "department", "Lab")
    search = org.add(lab, "project", "Search")
    expect org.try_to_add(search, "project", "Index").text_at("error") == "wrong_kind"
    expect org.try_to_add(lab, "organization", "Inner").text_at("error") == "wrong_kind"
    expect org.try_to_add(lab, "project", "Search").text_at("error") == "name_taken"
    expect org.try_to_add(org.root, "project", "Search").status() == 201

    listed = org.client.get("{org.path}/nodes")
    expect listed.int_at("items.size") == 5 and listed.int_at("items.3.parent") == lab
    expect org.client.get("/orgs").int_at("items.size") == 1
  })
}

test "a parent has to be in the same organization" {
  with_server(() => {
    (acme, other) = (new_org(), new_org("Other"))
    expect acme.try_to_add(other.root, "project", "Search").status() == 404
  })
}

test "a name can't be blank or have a control character" {
  with_server(() => {
    (org, since) = (new_org(), checkpoint())
    for name in [" ", "\u{a0} ", "a\nb", "a\tb", "a\u{0}b", "a\u{85}b"] {
      expect org.try_to_add(org.root, "project", name).status() == 400
      expect org.client.post("/orgs", json.object().put("name", name).finish()).status() == 400
    }

    expect not since.was_logged("error") and test_db.rows("select name from node") == [["Acme"]]
    for at, name in ["Web search", " Ads", "研究"] {
      expect org.try_to_add(org.root, "project", name).status() == 201
      expect org.client.get("{org.path}/nodes").text_at("items.{at + 1}.name") == name
    }
  })
}
