"""What the scripts share. Each runs copies 0 and 1 of the built server on a database of its own."""
import json
import os
import subprocess
import time
import urllib.error
import urllib.request
import uuid
from contextlib import contextmanager

LOGIN = {"name": "platform", "password": "a password for this script"}
PORTS = [int(os.environ["PORT"]), int(os.environ["PORT"]) + 1]
PSQL = ["psql", "-qXAt", "-v", "ON_ERROR_STOP=1", os.environ["DATABASE_URL"]]
token = None
servers = {}


def call(method, path, body=None, copy=0, key=None):
    headers = {"content-type": "application/json", "idempotency-key": key or uuid.uuid4().hex}
    if token:
        headers["authorization"] = f"Bearer {token}"
    data = None if body is None else json.dumps(body).encode()
    request = urllib.request.Request(f"http://127.0.0.1:{PORTS[copy]}{path}", data, headers, method=method)
    try:
        reply = urllib.request.urlopen(request, timeout=60)
    except urllib.error.HTTPError as refusal:
        reply = refusal
    text = reply.read().decode("utf-8-sig")
    return reply.status, json.loads(text) if text.startswith("{") else text


def must(status, *args, **options):
    got, body = call(*args, **options)
    assert got == status, (args, got, body)
    return body


def timed(what, status, *args, **options):
    start = time.monotonic()
    body = must(status, *args, **options)
    print(f"{what}: {(time.monotonic() - start) * 1000:.0f} ms")
    return body


def wait_until_up(copy):
    for _ in range(600):
        try:
            if call("GET", "/healthz", copy=copy)[0] == 200:
                return
        except OSError:
            pass
        time.sleep(0.1)
    raise SystemExit("the server didn't start")


def start_server(copy, login):
    settings = {"PORT": str(PORTS[copy]), "ADMIN_NAME": login["name"], "ADMIN_PASSWORD": login["password"]}
    with open(f"server{copy}.log", "a") as log:
        servers[copy] = subprocess.Popen([os.environ["PROGRAM"]], env=os.environ | settings, stderr=log)
    wait_until_up(copy)


def stop_server(copy):
    servers[copy].terminate()
    servers[copy].wait()


@contextmanager
def two_servers():
    """Calls inside this are made as the platform team."""
    global token
    try:
        for copy in range(2):
            start_server(copy, LOGIN)
        token = must(200, "POST", "/login", LOGIN)["token"]
        yield
    finally:
        for copy in servers:
            stop_server(copy)


def new_org(name):
    org = must(201, "POST", "/orgs", {"name": name})
    return f"/orgs/{org['org']}", org["id"]


def add(org, parent, name):
    return must(201, "POST", f"{org}/nodes", {"parent": parent, "kind": "department", "name": name})["id"]


def set_limit(org, node, limit, reserve=0):
    must(200, "PUT", f"{org}/nodes/{node}/limits/compute", {"limit": limit, "reserve": reserve})


def rolled_up(org, node, copy):
    return must(200, "GET", f"{org}/nodes/{node}/rollup", copy=copy)["node"]["usage"]["compute"]["rolled_up"]


def sql(statement):
    return subprocess.run(PSQL, input=statement, stdout=subprocess.PIPE, text=True, check=True).stdout.strip()
