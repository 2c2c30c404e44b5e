#!/usr/bin/env python3
"""Runs two copies of the built server on the largest tree that's allowed, across a restart and a
removal too, and reports on very many removed nodes."""
import csv
import io
import json
import time
from concurrent.futures import ThreadPoolExecutor

from harness import add, call, must, new_org, rolled_up, set_limit, sql, timed, two_servers

MAX_NODES = 1000
MAX_AMOUNT = 2**53 - 1


def largest():
    """Half of the nodes are a chain under the root, and the rest are the root's children."""
    org, root = new_org("Largest")
    chain = [root]
    for _ in range(MAX_NODES // 2):
        chain.append(add(org, chain[-1], "𝄞" * 100))
    for n in range(MAX_NODES - len(chain)):
        add(org, root, f"{n:𝄞>100}")
    one_more = {"parent": root, "kind": "project", "name": "one more"}
    assert must(409, "POST", f"{org}/nodes", one_more)["error"] == "too_many_nodes"

    for node in chain:
        set_limit(org, node, MAX_AMOUNT)
    deepest = f"{org}/nodes/{chain[-1]}"
    everything = {"resource": "compute", "amount": MAX_AMOUNT}
    grant = timed("a grant", 201, "POST", f"{deepest}/grants", everything, key="job")
    assert timed("a refusal", 409, "POST", f"{deepest}/grants", everything)["available"] == 0
    timed("a report of usage", 200, "POST", f"{deepest}/usage", {**everything, "amount": 5, "grant": grant["id"]})
    assert rolled_up(org, root, 1) == MAX_AMOUNT
    assert timed("a repeat", 201, "POST", f"{deepest}/grants", everything, copy=1, key="job") == grant | {"held": MAX_AMOUNT - 5}
    timed("a release", 204, "DELETE", f"{org}/grants/{grant['id']}")
    assert must(409, "POST", f"{deepest}/grants", everything, copy=1, key="job")["error"] == "grant_closed"
    set_limit(org, chain[-1], MAX_AMOUNT, reserve=MAX_AMOUNT)
    assert timed("a limit alone", 200, "PUT", f"{deepest}/limits/compute", {"limit": MAX_AMOUNT})["reserve"] == MAX_AMOUNT
    assert len(timed("a rollup", 200, "GET", f"{org}/nodes/{root}/rollup")["children"]) == MAX_NODES // 2
    timed("a cached rollup", 200, "GET", f"{org}/nodes/{root}/rollup")

    report = timed("a monthly report", 200, "GET", f"{org}/nodes/{root}/reports/9999-12")
    rows = list(csv.DictReader(io.StringIO(report)))
    assert len(rows) == MAX_NODES * 3 and rows[0]["rolled_up_closing"] == "5"

    overrun = timed("an overrun", 200, "POST", f"{deepest}/usage", everything)
    assert (overrun["refused"], overrun["own"]) == (5, MAX_AMOUNT), overrun
    assert overrun["ran_out"] == {"id": chain[-1], "name": "𝄞" * 100}, overrun
    assert timed("a refused report", 409, "POST", f"{deepest}/usage", everything)["available"] == 0
    assert rolled_up(org, root, 1) == MAX_AMOUNT
    return org, chain


def restart(org, chain):
    """The real clock can't be moved, so this stores what January 2020 would have left: storage
    restarts, and every node has metered 1 of it."""
    tenant, root = org.removeprefix("/orgs/"), chain[0]
    timed("a setting", 200, "PUT", f"{org}/restarts/storage", {"monthly": True})
    totals = {node: len(chain) - depth for depth, node in enumerate(chain)} | {root: MAX_NODES}
    total = f"coalesce(('{json.dumps(totals)}'::jsonb ->> node::text)::bigint, 1)"
    rows = f"org = '{tenant}' and resource = 'storage'"
    sql(f"""
        begin;
        update restart_schedule set month = '2020-01' where {rows};
        update quota set metered = 1, total = {total}, usage_limit = {total} where {rows};
        insert into monthly_usage (org, resource, node, month, added, freed, metered, refused)
          select org, resource, node, '2020-01-01', 1, 0, 1, 0 from quota where {rows};
        commit""")

    path = f"{org}/nodes/{root}"
    assert timed("a rollup with a restart due", 200, "GET", f"{path}/rollup")["node"]["usage"]["storage"]["rolled_up"] == 0
    february = timed("a monthly report with a restart due", 200, "GET", f"{path}/reports/2020-02")
    row = list(csv.DictReader(io.StringIO(february)))[1]
    assert [row[f"rolled_up_{name}"] for name in ("opening", "restarted", "closing")] == ["1000", "1000", "0"], row
    too_much = {"resource": "storage", "amount": MAX_NODES + 1}
    assert timed("a refusal with a restart due", 409, "POST", f"{path}/grants", too_much)["available"] == MAX_NODES

    def report(n):
        return call("POST", f"{path}/usage", {"resource": "storage", "amount": 300}, copy=n % 2)

    start = time.monotonic()
    with ThreadPoolExecutor(6) as pool:
        answers = sorted((status, body.get("refused")) for status, body in pool.map(report, range(6)))
    print(f"a restart and six reports: {(time.monotonic() - start) * 1000:.0f} ms")

    assert answers == [(200, 0)] * 3 + [(200, 200)] + [(409, None)] * 2, answers
    for copy in range(2):
        assert must(200, "GET", f"{path}/rollup", copy=copy)["node"]["usage"]["storage"]["rolled_up"] == MAX_NODES
        assert must(200, "GET", f"{path}/reports/2020-02", copy=copy) == february

    assert timed("an owner's negative report", 200, "POST", f"{path}/usage", {"resource": "storage", "amount": -MAX_NODES})["own"] == 0


def removal(org, chain):
    """A removal makes room for just one more node, on both copies."""
    root = chain[0]
    path = f"{org}/nodes/{root}"
    assert timed("a refused removal", 409, "DELETE", f"{org}/nodes/{chain[-1]}")["error"] == "in_use"
    *others, last = must(200, "GET", f"{path}/rollup", copy=1)["children"]
    february = must(200, "GET", f"{path}/reports/2020-02")

    timed("a removal", 204, "DELETE", f"{org}/nodes/{last['id']}")
    assert must(200, "GET", f"{path}/rollup", copy=1)["children"] == others
    assert must(200, "GET", f"{path}/reports/2020-02") == february

    add(org, root, last["name"])
    one_more = {"parent": root, "kind": "project", "name": "one more"}
    assert must(409, "POST", f"{org}/nodes", one_more, copy=1)["error"] == "too_many_nodes"


def many_removed():
    """Nothing limits how many nodes have been removed. Calls would take too long, so this stores them."""
    org, root = new_org("Many")
    tenant, count = org.removeprefix("/orgs/"), 50_000
    sql(f"""
        with removed as (
          insert into node (org, parent, kind, name, removed_in)
          select '{tenant}', {root}, 'project', 'Trial', '2020-01-01' from generate_series(1, {count})
          returning org, id)
        insert into monthly_usage (org, resource, node, month, added, freed, metered, refused)
          select org, 'compute', id, '2020-01-01', 1, 1, 1, 0 from removed""")

    for month, listed, metered in [("2020-01", count + 1, count), ("2020-02", 1, 0)]:
        report = timed(f"a report on {month}, with {count} removed", 200, "GET", f"{org}/nodes/{root}/reports/{month}")
        rows = list(csv.DictReader(io.StringIO(report)))
        assert len(rows) == listed * 3 and rows[0]["rolled_up_metered"] == str(metered), rows[0]


with two_servers():
    org, chain = largest()
    restart(org, chain)
    removal(org, chain)
    many_removed()
