import csv
import server/db { Db }
import server/scenarios { day, move_clock }
import server/test_db
import ./scene { acme, compute_rows, monthly_report, new_org, sample, with_server }

with scenarios

test "a report rolls a month up its subtree, and the next month opens where it closed" {
  with_server(() => {
    (org, ids) = sample()
    (finance, agent) = (org.as_new_key("dashboard"), org.as_new_key("meter"))
    _ = (org.ask(ids.search, 10), agent.report(ids.ads, 7), agent.report(ids.ads, 50))
    _ = (agent.report(ids.research, 1), agent.report(org.root, 30))
    move_clock(day * 31)
    _ = agent.report(ids.ads, -2)

    expect compute_rows(finance, ids.research, "2027-03") == [
      "Research,department,2,1,2027-03,compute,0,1,0,1,1,0,0,41,0,41,31,27,0,0",
      "Search,project,3,2,2027-03,compute,0,10,0,10,0,0,0,10,0,10,0,0,0,0",
      "Ads,project,4,2,2027-03,compute,0,30,0,30,30,27,0,30,0,30,30,27,0,0",
    ]
    expect compute_rows(finance, org.root, "2027-04")[0]
      == "Acme,organization,1,,2027-04,compute,30,0,0,30,0,0,71,0,2,69,0,0,0,0"
    expect compute_rows(finance, ids.ads, "2027-02")
      == ["Ads,project,4,2,2027-02,compute,0,0,0,0,0,0,0,0,0,0,0,0,0,0"]
  })
}

test "a report on an earlier month lists a node that was added since" {
  with_server(() => {
    var org = new_org()
    org.skip_to("2027-04-01T09:00:00")
    _ = org.report(org.add(org.root, "project", "Maps"), 1)
    expect compute_rows(org, org.root, "2027-03")[1]
      == "Maps,project,2,1,2027-03,compute,0,0,0,0,0,0,0,0,0,0,0,0,0,0"
  })
}

test "a report lists names that are nearly alike, and quotes one with a comma" {
  with_server(() => {
    org = acme()
    _ = org.add_project("Search", 20)
    for name in ["search", "Search ", `R&D, "new"`] {
      expect org.try_to_add(org.root, "project", name).status() == 201
    }

    report = monthly_report(org, org.root, "2027-03")
    names = csv.rows(report, ',').filter(row => row.has("compute")).map(row => copy row[0])
    expect names == ["Acme", "Search", "search", "Search ", `R&D, "new"`]
    expect report.lines().last_items(3).all(row => row.starts_with(`"R&D, ""new""",project,`))
  })
}

test "a report is a download for those who may view usage" {
  with_server(() => {
    org = new_org("=1+1")
    path = "{org.path}/nodes/{org.root}/reports"
    report = org.as_new_person("fay", "finance").client.get("{path}/2027-03")
    expect report.header("content-disposition").contains("usage-1-2027-03.csv")
    expect report.body.lines().size == 4 and report.body.lines()[1].starts_with(`"'=1+1",`)

    expect org.as_new_key("meter").client.get("{path}/2027-03").status() == 403
    expect org.client.get("{path}/2027-13").status() == 404
    expect org.client.get("{path}/9999-12").status() == 200
    expect org.client.get("{path}/0000-01").status() == 404
    expect org.client.get("{org.path}/nodes/99/reports/2027-03").status() == 404
  })
}

test "a month's figures can outgrow 64 bits" {
  with_server(() => {
    org = new_org()
    _ = org.report(org.root, 1)
    with db.Pool = db.new_pool(), Db = test_db.of_scene() {
      _ = db.execute(db.unchecked("update monthly_usage set refused = 9223372036854775807"))
    }

    _ = org.report(org.root, 1)
    expect compute_rows(org, org.root, "2027-03")[0].ends_with("9223372036854775808,0,0")
  })
}
