#!/usr/bin/env python3
"""Runs two copies of the built server on one database: first racing for one reserve, for one
limit and with removals, and then on the largest trees that are allowed, across a restart and a
removal too. It also reports on very many removed nodes, and hands very many organizations to a new
platform account."""
import csv
import io
import json
import os
import subprocess
import time
import urllib.error
import urllib.request
import uuid
from concurrent.futures import ThreadPoolExecutor

MAX_NODES = 1000
MAX_AMOUNT = 2**53 - 1
LOGIN = {"name": "platform", "password": "a password for this script"}
PORTS = [int(os.environ["PORT"]), int(os.environ["PORT"]) + 1]
PSQL = ["psql", "-qXAt", "-v", "ON_ERROR_STOP=1", os.environ["DATABASE_URL"]]
token = None
servers = {}


def call(method, path, body=None, copy=0, key=None):
    headers = {"content-type": "application/json", "idempotency-key": key or uuid.uuid4().hex}
    if token:
        headers["authorization"] = f"Bearer {token}"
    data = None if body is None else json.dumps(body).encode()
    request = urllib.request.Request(f"http://127.0.0.1:{PORTS[copy]}{path}", data, headers, method=method)
    try:
        reply = urllib.request.urlopen(request, timeout=60)
    except urllib.error.HTTPError as refusal:
        reply = refusal
    text = reply.read().decode("utf-8-sig")
    return reply.status, json.loads(text) if text.startswith("{") else text


def must(status, *args, **options):
    got, body = call(*args, **options)
    assert got == status, (args, got, body)
    return body


def timed(what, status, *args, **options):
    start = time.monotonic()
    body = must(status, *args, **options)
    print(f"{what}: {(time.monotonic() - start) * 1000:.0f} ms")
    return body


def wait_until_up(copy):
    for _ in range(600):
        try:
            if call("GET", "/healthz", copy=copy)[0] == 200:
                return
        except OSError:
            pass
        time.sleep(0.1)
    raise SystemExit("the server didn't start")


def start_server(copy, login):
    settings = {"PORT": str(PORTS[copy]), "ADMIN_NAME": login["name"], "ADMIN_PASSWORD": login["password"]}
    with open(f"server{copy}.log", "a") as log:
        servers[copy] = subprocess.Popen([os.environ["PROGRAM"]], env=os.environ | settings, stderr=log)
    wait_until_up(copy)


def stop_server(copy):
    servers[copy].terminate()
    servers[copy].wait()


def new_org(name):
    org = must(201, "POST", "/orgs", {"name": name})
    return f"/orgs/{org['org']}", org["id"]


def add(org, parent, name):
    return must(201, "POST", f"{org}/nodes", {"parent": parent, "kind": "department", "name": name})["id"]


def set_limit(org, node, limit, reserve=0):
    must(200, "PUT", f"{org}/nodes/{node}/limits/compute", {"limit": limit, "reserve": reserve})


def rolled_up(org, node, copy):
    return must(200, "GET", f"{org}/nodes/{node}/rollup", copy=copy)["node"]["usage"]["compute"]["rolled_up"]


def sql(statement):
    return subprocess.run(PSQL, input=statement, stdout=subprocess.PIPE, text=True, check=True).stdout.strip()


def race():
    org, root = new_org("Race")
    children = [add(org, root, f"child {n}") for n in range(4)]
    set_limit(org, root, 1000, reserve=60)
    for child in children:
        set_limit(org, child, 10)
    assert rolled_up(org, root, 0) == rolled_up(org, root, 1) == 0

    def ask(n):
        one = {"resource": "compute", "amount": 1}
        status = call("POST", f"{org}/nodes/{children[n // 2 % 4]}/grants", one, copy=n % 2)[0]
        rolled_up(org, root, n % 2)
        return status

    with ThreadPoolExecutor(24) as pool:
        statuses = list(pool.map(ask, range(400)))

    # Each child gets its own 10, and together they get the reserve.
    assert (statuses.count(201), statuses.count(409)) == (100, 300), statuses
    assert rolled_up(org, root, 0) == rolled_up(org, root, 1) == 100


def race_of_reports():
    org, root = new_org("Reports")
    set_limit(org, root, 50)

    def report(n):
        return call("POST", f"{org}/nodes/{root}/usage", {"resource": "compute", "amount": 7}, copy=n % 2)

    with ThreadPoolExecutor(20) as pool:
        answers = sorted((status, body.get("refused")) for status, body in pool.map(report, range(20)))

    assert answers == [(200, 0)] * 7 + [(200, 6)] + [(409, None)] * 12, answers
    assert rolled_up(org, root, 0) == rolled_up(org, root, 1) == 50


def race_of_removals():
    org, root = new_org("Removals")
    set_limit(org, root, 1000, reserve=1000)
    five, used = {"resource": "compute", "amount": 5}, 0
    for n in range(30):
        node = add(org, root, f"node {n}")
        path, body, success, refusal, usage = [
            (f"{org}/nodes/{node}/grants", five, 201, "in_use", 5),
            (f"{org}/nodes/{node}/usage", five, 200, "in_use", 5),
            (f"{org}/nodes", {"parent": node, "kind": "project", "name": "child"}, 201, "has_children", 0),
        ][n % 3]
        with ThreadPoolExecutor(2) as pool:
            removal = pool.submit(call, "DELETE", f"{org}/nodes/{node}", copy=n % 2)
            rival = pool.submit(call, "POST", path, body, copy=1 - n % 2)

        (status, reply), rival_status = removal.result(), rival.result()[0]
        if status == 204:
            assert rival_status == 404, rival.result()
        else:
            assert (status, reply["error"], rival_status) == (409, refusal, success), (reply, rival.result())
            used += usage
        assert rolled_up(org, root, 0) == rolled_up(org, root, 1) == used


def largest():
    """Half of the nodes are a chain under the root, and the rest are the root's children."""
    org, root = new_org("Largest")
    chain = [root]
    for _ in range(MAX_NODES // 2):
        chain.append(add(org, chain[-1], "𝄞" * 100))
    for n in range(MAX_NODES - len(chain)):
        add(org, root, f"{n:𝄞>100}")
    one_more = {"parent": root, "kind": "project", "name": "one more"}
    assert must(409, "POST", f"{org}/nodes", one_more)["error"] == "too_many_nodes"

    for node in chain:
        set_limit(org, node, MAX_AMOUNT)
    deepest = f"{org}/nodes/{chain[-1]}"
    everything = {"resource": "compute", "amount": MAX_AMOUNT}
    grant = timed("a grant", 201, "POST", f"{deepest}/grants", everything, key="job")
    assert timed("a refusal", 409, "POST", f"{deepest}/grants", everything)["available"] == 0
    timed("a report of usage", 200, "POST", f"{deepest}/usage", {**everything, "amount": 5, "grant": grant["id"]})
    assert rolled_up(org, root, 1) == MAX_AMOUNT
    assert timed("a repeat", 201, "POST", f"{deepest}/grants", everything, copy=1, key="job") == grant | {"held": MAX_AMOUNT - 5}
    timed("a release", 204, "DELETE", f"{org}/grants/{grant['id']}")
    assert must(409, "POST", f"{deepest}/grants", everything, copy=1, key="job")["error"] == "grant_closed"
    set_limit(org, chain[-1], MAX_AMOUNT, reserve=MAX_AMOUNT)
    assert timed("a limit alone", 200, "PUT", f"{deepest}/limits/compute", {"limit": MAX_AMOUNT})["reserve"] == MAX_AMOUNT
    assert len(timed("a rollup", 200, "GET", f"{org}/nodes/{root}/rollup")["children"]) == MAX_NODES // 2
    timed("a cached rollup", 200, "GET", f"{org}/nodes/{root}/rollup")

    report = timed("a monthly report", 200, "GET", f"{org}/nodes/{root}/reports/9999-12")
    rows = list(csv.DictReader(io.StringIO(report)))
    assert len(rows) == MAX_NODES * 3 and rows[0]["rolled_up_closing"] == "5"

    overrun = timed("an overrun", 200, "POST", f"{deepest}/usage", everything)
    assert (overrun["refused"], overrun["own"]) == (5, MAX_AMOUNT), overrun
    assert overrun["ran_out"] == {"id": chain[-1], "name": "𝄞" * 100}, overrun
    assert timed("a refused report", 409, "POST", f"{deepest}/usage", everything)["available"] == 0
    assert rolled_up(org, root, 1) == MAX_AMOUNT
    return org, chain


def restart(org, chain):
    """The real clock can't be moved, so this stores what January 2020 would have left: storage
    restarts, and every node has metered 1 of it."""
    tenant, root = org.removeprefix("/orgs/"), chain[0]
    timed("a setting", 200, "PUT", f"{org}/restarts/storage", {"monthly": True})
    totals = {node: len(chain) - depth for depth, node in enumerate(chain)} | {root: MAX_NODES}
    total = f"coalesce(('{json.dumps(totals)}'::jsonb ->> node::text)::bigint, 1)"
    rows = f"org = '{tenant}' and resource = 'storage'"
    sql(f"""
        begin;
        update restart_schedule set month = '2020-01' where {rows};
        update quota set metered = 1, total = {total}, usage_limit = {total} where {rows};
        insert into monthly_usage (org, resource, node, month, added, freed, metered, refused)
          select org, resource, node, '2020-01-01', 1, 0, 1, 0 from quota where {rows};
        commit""")

    path = f"{org}/nodes/{root}"
    assert timed("a rollup with a restart due", 200, "GET", f"{path}/rollup")["node"]["usage"]["storage"]["rolled_up"] == 0
    february = timed("a monthly report with a restart due", 200, "GET", f"{path}/reports/2020-02")
    row = list(csv.DictReader(io.StringIO(february)))[1]
    assert [row[f"rolled_up_{name}"] for name in ("opening", "restarted", "closing")] == ["1000", "1000", "0"], row
    too_much = {"resource": "storage", "amount": MAX_NODES + 1}
    assert timed("a refusal with a restart due", 409, "POST", f"{path}/grants", too_much)["available"] == MAX_NODES

    def report(n):
        return call("POST", f"{path}/usage", {"resource": "storage", "amount": 300}, copy=n % 2)

    start = time.monotonic()
    with ThreadPoolExecutor(6) as pool:
        answers = sorted((status, body.get("refused")) for status, body in pool.map(report, range(6)))
    print(f"a restart and six reports: {(time.monotonic() - start) * 1000:.0f} ms")

    assert answers == [(200, 0)] * 3 + [(200, 200)] + [(409, None)] * 2, answers
    for copy in range(2):
        assert must(200, "GET", f"{path}/rollup", copy=copy)["node"]["usage"]["storage"]["rolled_up"] == MAX_NODES
        assert must(200, "GET", f"{path}/reports/2020-02", copy=copy) == february

    assert timed("an owner's negative report", 200, "POST", f"{path}/usage", {"resource": "storage", "amount": -MAX_NODES})["own"] == 0


def removal(org, chain):
    """A removal makes room for just one more node, on both copies."""
    root = chain[0]
    path = f"{org}/nodes/{root}"
    assert timed("a refused removal", 409, "DELETE", f"{org}/nodes/{chain[-1]}")["error"] == "in_use"
    *others, last = must(200, "GET", f"{path}/rollup", copy=1)["children"]
    february = must(200, "GET", f"{path}/reports/2020-02")

    timed("a removal", 204, "DELETE", f"{org}/nodes/{last['id']}")
    assert must(200, "GET", f"{path}/rollup", copy=1)["children"] == others
    assert must(200, "GET", f"{path}/reports/2020-02") == february

    add(org, root, last["name"])
    one_more = {"parent": root, "kind": "project", "name": "one more"}
    assert must(409, "POST", f"{org}/nodes", one_more, copy=1)["error"] == "too_many_nodes"


def many_removed():
    """Nothing limits how many nodes have been removed. Calls would take too long, so this stores them."""
    org, root = new_org("Many")
    tenant, count = org.removeprefix("/orgs/"), 50_000
    sql(f"""
        with removed as (
          insert into node (org, parent, kind, name, removed_in)
          select '{tenant}', {root}, 'project', 'Trial', '2020-01-01' from generate_series(1, {count})
          returning org, id)
        insert into monthly_usage (org, resource, node, month, added, freed, metered, refused)
          select org, 'compute', id, '2020-01-01', 1, 1, 1, 0 from removed""")

    for month, listed, metered in [("2020-01", count + 1, count), ("2020-02", 1, 0)]:
        report = timed(f"a report on {month}, with {count} removed", 200, "GET", f"{org}/nodes/{root}/reports/{month}")
        rows = list(csv.DictReader(io.StringIO(report)))
        assert len(rows) == listed * 3 and rows[0]["rolled_up_metered"] == str(metered), rows[0]


def new_platform_account():
    """It joins 50,000 organizations, although 50,000 other accounts come before the team's. It
    doesn't join one that's removing the team just then. Calls would take too long, so this stores those."""
    count, login = 50_000, LOGIN | {"name": "platform2"}
    team = must(200, "POST", "/login", LOGIN)["id"]
    leaving, _ = new_org("Leaving")
    sql(f"""
        insert into st_member (id, name, login_name, stamp)
          select 'm' || lpad(n::text, 32, '0'), 'user' || n, 'user' || n, '' from generate_series(1, {count}) n;
        insert into st_seat (tenant, who, role)
          select 'tenant:' || lpad(n::text, 32, '0'), '{team}', 'owner' from generate_series(1, {count}) n""")

    stop_server(1)
    with subprocess.Popen(PSQL, stdin=subprocess.PIPE, stdout=subprocess.PIPE, text=True) as removal:
        removal.stdin.write(f"""
            begin;
            delete from st_seat where tenant = '{leaving.removeprefix("/orgs/")}' returning role;
            select pg_sleep(2);
            commit""")
        removal.stdin.close()
        assert removal.stdout.readline() == "owner\n"
        start_server(1, login)
        removal.stdout.read()

    added = must(200, "POST", "/login", login)["id"]
    assert sql(f"select count(*) from st_seat where tenant = '{leaving.removeprefix('/orgs/')}'") == "0"
    owned = [int(sql(f"select count(*) from st_seat where who = '{who}' and role = 'owner'")) for who in (team, added)]
    assert owned[0] == owned[1] > count, owned


try:
    for copy in range(2):
        start_server(copy, LOGIN)
    token = must(200, "POST", "/login", LOGIN)["token"]
    race()
    race_of_reports()
    race_of_removals()
    org, chain = largest()
    restart(org, chain)
    removal(org, chain)
    many_removed()
    new_platform_account()
finally:
    for copy in servers:
        stop_server(copy)
