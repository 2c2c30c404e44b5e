import server/scenarios { anonymous }
import server/test_db
import ./scene { log_in, new_org, with_server }

with scenarios

test "the platform team creates an organization" {
  with_server(() => {
    expect anonymous().post("/orgs", `{"name":"Acme"}`).status() == 401
    expect log_in("platform").post("/orgs", `{"name":""}`).status() == 400
    expect log_in("platform").post("/orgs", `{"name":"Acme"}`).status() == 201
    expect test_db.rows("select kind, name from node") == [["organization", "Acme"]]
  })
}

test "departments nest, and a project has no children" {
  with_server(() => {
    org = new_org()
    lab = org.add(org.add(org.root, "department", "Research"), "department", "Lab")
    search = org.add(lab, "project", "Search")
    expect org.try_to_add(search, "project", "Index").text_at("error") == "wrong_kind"
    expect org.try_to_add(lab, "organization", "Inner").text_at("error") == "wrong_kind"
    expect org.try_to_add(lab, "project", "Search").text_at("error") == "name_taken"
    expect org.try_to_add(org.root, "project", "Search").status() == 201

    listed = org.client.get("{org.path}/nodes")
    expect listed.int_at("items.size") == 5 and listed.int_at("items.3.parent") == lab
    expect org.client.get("/orgs").int_at("items.size") == 1
  })
}

test "a parent has to be in the same organization" {
  with_server(() => {
    (acme, other) = (new_org(), new_org("Other"))
    expect acme.try_to_add(other.root, "project", "Search").status() == 404
  })
}
