# Hierarchical quota rollups

An HTTP service on Postgres that shares compute, storage and request quota among a tree of
organizations, departments and projects. Usage rolls up the tree, and a child may burst past its
limit by borrowing its parent's unused reserve. A refusal names the node that ran out.

## Running it

`stet build` writes tmp/main, and `stet release` writes a build to ship. Any number of copies can
share one database, on Postgres 14 or later.

    export ADMIN_NAME=platform ADMIN_PASSWORD='choose a long one'
    kit/bin/with-database tmp/main

That starts a development database, unless DATABASE_URL names one. The server listens on HOST and
PORT, or 127.0.0.1:8080, and HOSTS lists the names that it answers to. ADMIN_NAME is the platform
team's account, which creates organizations. In a second shell, on a new database:

    url=127.0.0.1:8080
    field() { python3 -c "import json, sys; print(json.load(sys.stdin)['$1'])"; }
    token=$(curl -s $url/login --json '{"name":"platform","password":"choose a long one"}' | field token)
    api() { curl -s -H "Authorization: Bearer $token" "$@"; echo; }

    org=$url/orgs/$(api $url/orgs --json '{"name":"Acme"}' | field org)
    api $org/nodes --json '{"parent":1,"kind":"project","name":"Search"}'
    api -X PUT $org/nodes/1/limits/compute --json '{"limit":100,"reserve":10}'
    api -X PUT $org/nodes/2/limits/compute --json '{"limit":20}'

    api $org/nodes/2/grants -H 'Idempotency-Key: a' --json '{"resource":"compute","amount":26}'
    api $org/nodes/2/grants -H 'Idempotency-Key: b' --json '{"resource":"compute","amount":5}'
    api $org/nodes/2/usage -H 'Idempotency-Key: c' --json '{"resource":"compute","amount":8,"grant":1}'
    api $org/nodes/1/rollup
    api $org/nodes/1/reports/$(date -u +%Y-%m)

The first request borrows 6 of the reserve. The second gets 409:

    {"error":"quota_exceeded","message":"Search ran out of quota and of reserve to borrow","node":{"id":2,"name":"Search"},"available":4}

## The API

Send a session's token or an API key as a bearer token. Lists take `limit`, and `after`, which is
the last page's `next`.

| Route | Body | Who |
|-|-|-|
| `POST /join`, `POST /login` | `name`, `password` | anyone |
| `POST /password` | `password`, `new_password` | any person |
| `POST /logout`, `GET /orgs` | | any person |
| `POST /orgs` | `name` | the platform team, who becomes its owner |

The rest are under `/orgs/:org`. People are an `owner`, an `admin` or `finance`, and keys are for a
`meter`, a `workload` or a `dashboard`. Owners and admins may use every route, but only an owner may
change the root's limit, or who is an owner.

| Route | Body | Who else |
|-|-|-|
| `GET /people`, `PUT /people/:id`, `DELETE /people/:id` | `role` | |
| `GET /keys`, `POST /keys`, `DELETE /keys/:id` | `label`, `role`, your `password` | |
| `POST /nodes` | `parent`, `kind` (`department` or `project`), `name` | |
| `GET /nodes` | | every role |
| `PUT /nodes/:node/limits/:resource` | `limit`, `reserve` (0 if left out) | |
| `POST /nodes/:node/grants` | `resource`, `amount` | workload |
| `GET /grants`, `DELETE /grants/:id` | | workload, for its own |
| `POST /nodes/:node/usage` | `resource`, `amount` (negative to free), optional `grant` | meter |
| `GET /nodes/:node/rollup` | | finance, dashboard |
| `GET /nodes/:node/reports/:month` | | finance, dashboard |

- A resource is `compute`, `storage` or `requests`. Amounts are whole numbers up to 2^53 − 1, in
  units of your choosing.
- Asking for a grant and reporting usage need an `Idempotency-Key` header. Retry under the same one.
- A rollup has the totals of a node and of each of its children.
- A monthly report is CSV, with a row for each resource of each node in the subtree. For own and for
  rolled-up usage it gives `opening` + `added` − `freed` = `closing`, which include grants. `metered`
  is what agents reported as used, and `refused` is what they reported that didn't fit.

NOTES.md has the finer rules, and the questions that the spec leaves open.

## What's proved

These are proved of a tree in memory (src/quota.stet), for calls that don't panic.

- Every change that the service makes to a sound tree leaves it sound. That is, each node's rolled-up
  usage is its own plus its children's. Children go over their limits only by borrowing, and together
  by no more than their parent's reserve. The root never goes over its limit. A parent's reserve and
  its children's limits fit within its own limit.
- A refused change leaves the tree exactly as it was.
- A request is granted exactly when it fits at its node and at every node above. A refusal names one
  of those where it doesn't fit, and the most that would have been granted.
- A grant, a release or a report moves its own node's usage by just its amount, less what a grant
  covered, and moves nobody else's own usage, limit or reserve. Working out what a grant covers, and
  what's left of it to release, is only tested.

## What's checked at run time

A change is rolled back if the tree that it saves isn't sound. The database refuses a commit in
which a node's monthly figures don't add up to its usage, or a grant grows back.

## What's only tested

Loading, saving and locking; requests that race, on one server and on two; retries after lost
replies and crashes; that every valid limit is accepted; that a node's open grants add up to what it
holds; the rollup cache; the monthly report; roles; and keeping organizations apart. src/main.tests
compares the service with a plain model of the spec, and test/largest.py runs it on an organization
of 1,000 nodes.
