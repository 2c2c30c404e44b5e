import server/scenarios { anonymous }
import server/test_db
import ./scene { log_in, with_server }

with scenarios

test "the platform team creates an organization" {
  with_server(() => {
    expect anonymous().post("/orgs", `{"name":"Acme"}`).status() == 401
    expect log_in("platform").post("/orgs", `{"name":""}`).status() == 400
    expect log_in("platform").post("/orgs", `{"name":"Acme"}`).status() == 201
    expect test_db.rows("select kind, name from node") == [["organization", "Acme"]]
  })
}
