#!/usr/bin/env python3
"""Has two copies of the built server race for one reserve, for one limit and with removals."""
from concurrent.futures import ThreadPoolExecutor

from harness import add, call, new_org, rolled_up, set_limit, two_servers


def race_of_requests():
    org, root = new_org("Race")
    children = [add(org, root, f"child {n}") for n in range(4)]
    set_limit(org, root, 1000, reserve=60)
    for child in children:
        set_limit(org, child, 10)
    assert rolled_up(org, root, 0) == rolled_up(org, root, 1) == 0

    def ask(n):
        one = {"resource": "compute", "amount": 1}
        status = call("POST", f"{org}/nodes/{children[n // 2 % 4]}/grants", one, copy=n % 2)[0]
        rolled_up(org, root, n % 2)
        return status

    with ThreadPoolExecutor(24) as pool:
        statuses = list(pool.map(ask, range(400)))

    # Each child gets its own 10, and together they get the reserve.
    assert (statuses.count(201), statuses.count(409)) == (100, 300), statuses
    assert rolled_up(org, root, 0) == rolled_up(org, root, 1) == 100


def race_of_reports():
    org, root = new_org("Reports")
    set_limit(org, root, 50)

    def report(n):
        return call("POST", f"{org}/nodes/{root}/usage", {"resource": "compute", "amount": 7}, copy=n % 2)

    with ThreadPoolExecutor(20) as pool:
        answers = sorted((status, body.get("refused")) for status, body in pool.map(report, range(20)))

    assert answers == [(200, 0)] * 7 + [(200, 6)] + [(409, None)] * 12, answers
    assert rolled_up(org, root, 0) == rolled_up(org, root, 1) == 50


def race_of_removals():
    org, root = new_org("Removals")
    set_limit(org, root, 1000, reserve=1000)
    five, used = {"resource": "compute", "amount": 5}, 0
    for n in range(30):
        node = add(org, root, f"node {n}")
        path, body, success, refusal, usage = [
            (f"{org}/nodes/{node}/grants", five, 201, "in_use", 5),
            (f"{org}/nodes/{node}/usage", five, 200, "in_use", 5),
            (f"{org}/nodes", {"parent": node, "kind": "project", "name": "child"}, 201, "has_children", 0),
        ][n % 3]
        with ThreadPoolExecutor(2) as pool:
            removal = pool.submit(call, "DELETE", f"{org}/nodes/{node}", copy=n % 2)
            rival = pool.submit(call, "POST", path, body, copy=1 - n % 2)

        (status, reply), rival_status = removal.result(), rival.result()[0]
        if status == 204:
            assert rival_status == 404, rival.result()
        else:
            assert (status, reply["error"], rival_status) == (409, refusal, success), (reply, rival.result())
            used += usage
        assert rolled_up(org, root, 0) == rolled_up(org, root, 1) == used


with two_servers():
    race_of_requests()
    race_of_reports()
    race_of_removals()
