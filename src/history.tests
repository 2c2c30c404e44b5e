import time
import server/db { Db }
import server/scenarios { day, move_clock }
import server/test_db
import ./scene { across_midnight, sample, stored_usage, with_server }

with scenarios

fn stored_history() -> List<List<Text?>> {
  test_db.rows("select month, added, freed, metered, refused from monthly_usage order by month")
}

test "each change goes in the month when it's made" {
  with_server(() => {
    (org, ids) = sample()
    (workload, agent) = (org.as_new_key("workload"), org.as_new_key("meter"))
    grant = workload.ask(ids.search, 10).int_at("id")
    _ = (
      agent.report(ids.search, 4, grant),
      agent.report(ids.search, 3),
      workload.ask(ids.search, 99),
    )

    move_clock(day * 31)
    _ = (workload.client.delete("{org.path}/grants/{grant}"), agent.report(ids.search, -2))
    expect stored_history()
      == [["2027-03-01", "13", "0", "7", "0"], ["2027-04-01", "0", "8", "0", "0"]]
  })
}

test "a month ends at midnight in UTC" {
  with_server(() => {
    (org, ids) = sample()
    agent = org.as_new_key("meter")
    new_year = time.parse("2028-01-01T00:00:00Z") else panic("that's a valid time")
    move_clock(new_year - Clock.now() - 30s)
    _ = agent.report(ids.search, 1)
    move_clock(1m)
    _ = agent.report(ids.search, 2)
    expect stored_history()
      == [["2027-12-01", "1", "0", "1", "0"], ["2028-01-01", "2", "0", "2", "0"]]
  })
}

test "a report of which nothing fits is noted once, and changes no usage" {
  with_server(() => {
    (org, ids) = sample()
    _ = org.ask(ids.search, 30)
    for _ in 0..2 {
      refused = org.report(ids.search, 31, key: "once")
      expect refused.status() == 409 and refused.text_at("node.name") == "Search"
    }

    expect org.report(ids.search, -1).status() == 409
    expect stored_history() == [["2027-03-01", "30", "0", "0", "31"]]
    expect stored_usage() == "0/30 0/30 30/30 0/0"
  })
}

test "a month that has ended isn't shown until its last change is saved" {
  with_server(() => {
    (org, ids) = sample()
    (agent, finance) = (org.as_new_key("meter"), org.as_new_key("dashboard"))
    _ = agent.report(ids.search, 1)
    march = "{org.path}/nodes/{ids.search}/reports/2027-03"
    (reported, first) = across_midnight(
      "2027-04-01",
      () => agent.report(ids.search, 2),
      () => finance.client.get(march),
    )

    expect reported.status() == 200
    expect stored_history() == [["2027-03-01", "3", "0", "3", "0"]]
    expect first.body == finance.client.get(march).body
  })
}

test "the database refuses monthly figures that don't add up to a node's usage" {
  with_server(() => {
    (org, ids) = sample()
    _ = org.report(ids.search, 5)
    with db.Pool = db.new_pool(), Db = test_db.of_scene() {
      expect db.execute(db.unchecked("update monthly_usage set freed = 1")) fails _
      expect db.execute(db.unchecked("update monthly_usage set restarted = 1")) fails _
      expect db.execute(db.unchecked("update monthly_usage set added = 6, restarted = 1")) == 1
    }
  })
}
