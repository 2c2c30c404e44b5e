import json
import server/db { Db }
import server/scenarios { anonymous, checkpoint }
import server/test_db
import ./scene { acme, log_in, new_org, with_server }

with scenarios

test "the platform team creates an organization" {
  with_server(() => {
    expect anonymous().post("/orgs", `{"name":"Acme"}`).status() == 401
    expect log_in("platform").post("/orgs", `{"name":""}`).status() == 400
    expect log_in("platform").post("/orgs", `{"name":"Acme"}`).status() == 201
    expect test_db.rows("select kind, name from node") == [["organization", "Acme"]]
  })
}

test "departments nest, and a project has no children" {
  with_server(() => {
    org = new_org()
    lab = org.add(org.add(org.root, "department", "Research"), "department", "Lab")
    search = org.add(lab, "project", "Search")
    expect org.try_to_add(search, "project", "Index").text_at("error") == "wrong_kind"
    expect org.try_to_add(lab, "organization", "Inner").text_at("error") == "wrong_kind"
    expect org.try_to_add(lab, "project", "Search").text_at("error") == "name_taken"
    expect org.try_to_add(org.root, "project", "Search").status() == 201

    listed = org.client.get("{org.path}/nodes")
    expect listed.int_at("items.size") == 5 and listed.int_at("items.3.parent") == lab
    expect org.client.get("/orgs").int_at("items.size") == 1
  })
}

test "a parent has to be in the same organization" {
  with_server(() => {
    (acme, other) = (new_org(), new_org("Other"))
    expect acme.try_to_add(other.root, "project", "Search").status() == 404
  })
}

test "a name can't be blank or have a control character" {
  with_server(() => {
    (org, since) = (new_org(), checkpoint())
    for name in [" ", "\u{a0} ", "a\nb", "a\tb", "a\u{0}b", "a\u{85}b"] {
      expect org.try_to_add(org.root, "project", name).status() == 400
      expect org.client.post("/orgs", json.object().put("name", name).finish()).status() == 400
    }

    expect not since.was_logged("error") and test_db.rows("select name from node") == [["Acme"]]
    for at, name in ["Web search", " Ads", "研究"] {
      expect org.try_to_add(org.root, "project", name).status() == 201
      expect org.client.get("{org.path}/nodes").text_at("items.{at + 1}.name") == name
    }
  })
}

test "a refused name is told which rule it breaks" {
  with_server(() => {
    org = new_org()
    for (name, why) in [
      ("a".repeat(101), "must have 1 to 100 characters"),
      (" ", "can't be all white space"),
      ("a\nb", "can't have a control character"),
    ] {
      expect org.try_to_add(org.root, "project", name).text_at("message") == "name: {why}"
    }
  })
}

// From Unicode's PropList.txt.
fn is_white_space(code: Int) -> Bool {
  code is 0x9..=0xD | 0x20 | 0x85 | 0xA0 | 0x1680 | 0x2000..=0x200A
    or code is 0x2028 | 0x2029 | 0x202F | 0x205F | 0x3000
}

fn expect_name(name: Str, is_kept: Bool) {
  kept: Text? = if is_kept { name } else { none }
  organization = json.object().put("name", name).finish()
  node = json.object().put("parent", 1).put("kind", "project").put("name", name).finish()
  expect json.try_decode<NewOrganization>(organization)?.name == kept
  expect json.try_decode<NewNode>(node)?.name == kept
}

test "each character is refused or kept as sent, alone and at each place in a name" {
  set_time_limit(120s)
  for code in 0..=0x10FFFF {
    char = Char.of(u32(code)) else continue
    is_control = code is 0..=0x1F | 0x7F..=0x9F
    for name in ["{char}", " {char}{char}"] {
      expect_name(name, not is_control and not is_white_space(code))
    }

    for name in ["{char}a", "a{char}b", "a{char}"] { expect_name(name, not is_control) }
  }
}

test "a node that an older build gave such a name goes on working" {
  name = each(" ", "a\nb")
  with_server(() => {
    org = acme()
    search = org.add_project("Search", 20)
    with db.Pool = db.new_pool(), Db = test_db.of_scene() {
      _ = db.execute(db.unchecked("update node set name = {name}"))
    }

    expect org.client.get("/orgs").text_at("items.0.name") == name
    expect org.client.get("{org.path}/nodes").text_at("items.1.name") == name
    expect org.client.get("{org.path}/nodes/{search}/rollup").text_at("node.name") == name
    expect org.ask(search, 21).text_at("node.name") == name
    expect org.report(search, 21).text_at("ran_out.name") == name
    expect org.client.get("{org.path}/nodes/{search}/reports/2027-03").status() == 200
    expect org.try_to_add(org.root, "project", "Ads").status() == 201
    expect org.report(search, -20).status() == 200 and org.remove(search).status() == 204
  })
}
