# Hierarchical quota rollups

This is an HTTP service that shares out compute, storage and request quota, and keeps its data in
Postgres. A platform team creates an organization, and its admins divide that into a tree of
departments and projects, which are called *nodes*. Each node gets a limit. A parent may also set part
of its limit aside as a *reserve*, which its children borrow from when they go over their own.

A workload asks for a *grant* of quota before it starts, and is refused if the node or any above it has
run out. A metering agent reports what was really used. Dashboards read the totals of any subtree, and
finance downloads a report on each month.

## From an empty database to a monthly report

You need Stet, Python 3 and curl 7.82 or later. Build the service, and start it on a development
database. ADMIN_NAME names the platform team's account, which creates organizations.

```sh
stet build
export ADMIN_NAME=platform ADMIN_PASSWORD='choose a long one'
kit/bin/with-database tmp/main
```

In a second shell, log in and create Acme. Give it 100 of compute, of which 10 is reserve, and give its
project Search 20. On an empty database, Acme is node 1 and Search is node 2.

```sh
url=127.0.0.1:8080
field() { python3 -c "import json, sys; print(json.load(sys.stdin)['$1'])"; }
token=$(curl -s $url/login --json '{"name":"platform","password":"choose a long one"}' | field token)
api() { curl -s -H "Authorization: Bearer $token" "$@"; echo; }

org=$url/orgs/$(api $url/orgs --json '{"name":"Acme"}' | field org)
api $org/nodes --json '{"parent":1,"kind":"project","name":"Search"}'
api -X PUT $org/nodes/1/limits/compute --json '{"limit":100,"reserve":10}'
api -X PUT $org/nodes/2/limits/compute --json '{"limit":20}'
```

A job asks for 26, and gets grant 1, for which Search borrows 6 of the reserve. Another asks for 5.

```sh
api $org/nodes/2/grants -H 'Idempotency-Key: a' --json '{"resource":"compute","amount":26}'
api $org/nodes/2/grants -H 'Idempotency-Key: b' --json '{"resource":"compute","amount":5}'
```

The second gets 409, which names the node that ran out:

```text
{"error":"quota_exceeded","message":"Search ran out of quota and of reserve to borrow","node":{"id":2,"name":"Search"},"available":4}
```

The first job's agent reports that it used 8 of its grant, and the job releases the other 18. Then read
Acme's totals, and download its report on this month.

```sh
api $org/nodes/2/usage -H 'Idempotency-Key: c' --json '{"resource":"compute","amount":8,"grant":1}'
api -X DELETE $org/grants/1
api $org/nodes/1/rollup
api $org/nodes/1/reports/$(date -u +%Y-%m)
```

In March 2027, these would be the report's header and its rows for compute:

```text
name,kind,node,parent,month,resource,own_opening,own_added,own_freed,own_closing,own_metered,own_refused,rolled_up_opening,rolled_up_added,rolled_up_freed,rolled_up_closing,rolled_up_metered,rolled_up_refused,own_restarted,rolled_up_restarted
Acme,organization,1,,2027-03,compute,0,0,0,0,0,0,0,26,18,8,8,0,0,0
Search,project,2,1,2027-03,compute,0,26,18,8,8,0,0,26,18,8,8,0,0,0
```

## The four kinds of usage

A node has these for each resource. The last column is from the example, just before the release.

| Usage | What it is | Search had |
|-|-|-|
| Held | What the node's grants still hold, because it hasn't been reported against them or released | 18 |
| Metered | What agents have reported at the node and was counted, less what's been freed or restarted | 8 |
| Own | Its held usage plus its metered usage | 26 |
| Rolled-up | Its own usage plus the rolled-up usage of each of its children | 26 |

A limit applies to rolled-up usage, and a node has *borrowed* however much that is over its limit. Acme
had no usage of its own, and its rolled-up usage was 26.

A grant counts as usage at once. A report that names the grant turns held usage into metered usage, so
it isn't counted twice. A report that names no grant is all new usage.

## The API

Send a session's token or an API key as a bearer token. Lists take `limit`, and `after`, which is
the last page's `next`.

| Route | Body | Who |
|-|-|-|
| `POST /join`, `POST /login` | `name`, `password` | anyone |
| `POST /password` | `password`, `new_password` | any person |
| `POST /logout`, `GET /orgs` | | any person |
| `POST /orgs` | `name` | the platform team, who becomes its owner |

The rest are under `/orgs/:org`. People are an `owner`, an `admin` or `finance`, and keys are for a
`meter`, a `workload` or a `dashboard`. Owners and admins may use every route, but only an owner may
change the root's limit, what restarts, or who is an owner, or free a resource that restarts. So a
platform team that wants to cap an organization stays its only owner, and makes its people admins.

| Route | Body | Who else |
|-|-|-|
| `GET /people`, `PUT /people/:id`, `DELETE /people/:id` | `role` | |
| `GET /keys`, `POST /keys`, `DELETE /keys/:id` | `label`, `role`, your `password` | |
| `POST /nodes` | `parent`, `kind` (`department` or `project`), `name` | |
| `DELETE /nodes/:node` | | |
| `GET /nodes` | | every role |
| `PUT /nodes/:node/limits/:resource` | `limit`, optional `reserve` | |
| `PUT /restarts/:resource` | `monthly` (`true` or `false`) | |
| `POST /nodes/:node/grants` | `resource`, `amount` | workload |
| `GET /grants`, `DELETE /grants/:id` | | workload, for its own |
| `POST /nodes/:node/usage` | `resource`, `amount` (negative to free), optional `grant` | meter |
| `GET /nodes/:node/rollup` | | finance, dashboard |
| `GET /nodes/:node/reports/:month` | | finance, dashboard |

- A resource is `compute`, `storage` or `requests`. Amounts are whole numbers up to 2^53 − 1, in
  units of your choosing.
- A new organization's or node's name has 1 to 100 characters. It gets 400 if it's all white space, or
  has a control character (U+0000 to U+001F, or U+007F to U+009F). Any other is kept exactly as sent.
- A request for a grant and a report of usage need an `Idempotency-Key` header. Retry under the same
  one, but **give each run of a job a new key.** A key lasts a day, and until then it's never granted twice.
- A repeat of a granted request tells how that grant stands now. While it holds something, that's 201
  with what's left in `held`. Once it's released or used up, it's 409 `grant_closed`.
- If `reserve` is left out or null, the node keeps the one that it has for that resource. The change is
  judged with that, and the reply shows it.
- A rollup has the limit, reserve and usage of a node and of each of its children.
- A monthly report is CSV, with a row for each resource of each node in the subtree. For own and for
  rolled-up usage it gives `opening` − `restarted` + `added` − `freed` = `closing`, which include
  grants. `opening` is last month's `closing`, and `restarted`, in the last two columns, is what the
  restart at the start of the month took away. `metered` is the reported usage that was counted, and
  `refused` is the reported usage that didn't fit.

### Starting again each month

A limit is an allowance for life, until an owner sets its resource to restart:

```sh
api -X PUT $org/restarts/compute --json '{"monthly":true}'
```

That suits what's used up, such as requests and compute hours. It doesn't suit bytes on disk, which
are still there when the month ends.

- At 00:00 UTC on the first of each month, every node's metered usage of that resource falls to 0, and
  rolled-up usage and borrowing fall with it. That needs no call and no running server.
- What open grants hold stays, and counts against the new month. Limits and reserves stay, and unused
  quota isn't carried over.
- Changing the setting alters no usage, so turning it on restarts nothing until the next month.
- While it's on, only an owner may send a negative report of the resource, as to correct a mistake. An
  admin or a meter gets 403 `role`, whatever the amount. Grants are released as usual.
- The resource's entries in a rollup, and a 409 `quota_exceeded`, have `restarts_at`, such as
  `2027-04-01T00:00:00Z`. It's left out for a resource that doesn't restart.

### Removing a project or a department

**A removal can't be undone.** It's refused, and changes nothing, for the first of these that applies:

| The node | Gets |
|-|-|
| Is the organization itself | 400 `wrong_kind` |
| Still has children | 409 `has_children` |
| Has `own` usage of any resource, metered or held by a grant | 409 `in_use` |

So first release its grants, and free what it has metered or wait for a restart to take that. After the
opening example, Search still has 8 metered, so the first of these removals gets 409 and the second 204.

```sh
api -X DELETE $org/nodes/2 -w ' %{http_code}'
api $org/nodes/2/usage -H 'Idempotency-Key: d' --json '{"resource":"compute","amount":-8}'
api -X DELETE $org/nodes/2 -w '%{http_code}'
```

```text
{"error":"in_use","message":"Search still has usage, which is metered or held by a grant","node":{"id":2,"name":"Search"}} 409
{"from_grant":0,"refused":0,"own":0,"rolled_up":0}
204
```

- The node leaves the list of nodes and its parent's rollup. A new request for a grant, report of
  usage, change of limit, rollup, child or removal that names it gets 404.
- Its parent can hand out its limits again, and it no longer counts toward the 1,000 nodes that an
  organization may have.
- Its name is free. A node that takes the name has a new id, and starts with no limit or usage.
- Finance keeps its history. Monthly reports up to the month of the removal stay as they were, with
  its name and figures, and later ones leave it out. Its own report can still be downloaded.

### Writing a metering agent

A report counts as far as it fits. Its grant, if it names one, covers what it can. Of the rest, as
much is counted as fits at the node and at every node above, borrowing included. If Search has a
limit of 10, nothing to borrow and a grant of 10, a report of 11 that names the grant gets 200:

```json
{"from_grant":10,"refused":1,"ran_out":{"id":2,"name":"Search"},"own":10,"rolled_up":10}
```

- **A job should pass its grant's id to its agent, and wait for the last report before releasing.** A
  meter can't list grants. A report that names none, or that comes after the release, needs room of its
  own, and may be refused although the usage was granted.
- `refused` is the part that wasn't counted, and is usually 0. When it's more, `ran_out` is the node
  that had no room for it. A report of 1 or more, of which nothing can be counted, gets 409.
- The refused part goes to finance, and is never counted later, so don't report it again.
- **Free only the part that was counted,** which is `amount` − `refused`, and nothing after a 409
  `quota_exceeded`. Freeing more takes away the node's other metered usage, or gets 409
  `frees_too_much`.
- **Don't free a resource that restarts.** A meter gets 403 `role`. An owner's negative report frees
  what's been metered since the restart, so never send one for last month's usage. One that's sent just
  before midnight and arrives after it frees the new month's.

NOTES.md has the finer rules.

## Running it in production

`stet release` writes a build to ship. It needs Postgres 14 or later, which DATABASE_URL names, and any
number of copies can share one database. The server listens on HOST and PORT, or on 127.0.0.1:8080, and
HOSTS lists the names that it answers to.

A build from before nodes could be removed won't start on a database that this one has opened. Stop any
that's running first, since it could no longer add nodes or organizations, and would list removed nodes.

### If the platform team loses its password

A password can't be reset, but a new platform account can take over:

1. Start the service with an ADMIN_NAME that no account has, and a new ADMIN_PASSWORD. Starting with a
   name that's taken changes nothing, whoever has it.
2. Log in with those. The new account is an owner of each organization that had a platform account as
   an owner when it was added. It's in no other, and nobody else's role has changed.
3. Remove the lost account from each organization in `GET /orgs`, since it's still an owner. Find its id
   with `GET /orgs/:org/people`, and send `DELETE /orgs/:org/people/:id`.

### Two warnings for whoever runs the database

- **Keep its clock right.** A change that's saved while the clock is months ahead stops that resource's
  restarts in that organization until that date, even once the clock is put right. Turning the setting
  off and on doesn't help.
- **Restoring a backup brings back the keys that were revoked since,** along with old roles and
  passwords. Revoke them again before you let callers in. `stet doc SQL-OPERATIONS.backups` has the
  other steps of a restore.

### Where it slows down

- **Very many removed nodes break a month's report.** Nothing limits their number or clears them away.
  With 150,000 that were used and removed in one month, the organization's report on that month took
  2.5 seconds. With 250,000 it failed with 507 `over_memory`.
- **A very deep tree is slow.** Low in a chain of 1,000 nodes, an organization saved only five to ten
  reports a second, against 80 with the nodes side by side. Calls that wait too long get 503.

## What's proved

The proofs are about one resource's tree and one grant, in memory (src/quota.stet, src/ledger.stet,
src/trees.stet). They stop at the database and at HTTP, and assume that no other program writes to the
tables. "What's only tested", below, lists the rest.

A tree is *sound* if it keeps the spec's rules:

- Each node's rolled-up usage is its own plus its children's.
- Children go over their limits only by borrowing, and together by no more than their parent's
  reserve. The root never goes over its limit.
- A parent's reserve and its children's limits fit within its own limit.

**Every change to nodes, limits, grants or usage** keeps these rules. They're proved of whatever goes
through `update_nodes_and_limits`, `update_usage` or `add_grant`, which today is every such change but a
restart.

- A sound tree stays sound, and a refused change leaves the tree and the grant exactly as they were.
- Each node's open grants go on adding up to its `held`. A grant starts full, and is never refilled,
  moved or removed.
- A change of usage alters no limit or reserve, and a change of limits alters no usage.
- On a sound tree whose resource restarts, only an owner's change lowers any node's metered usage.
- The root is never removed, and nor is a node that has usage or children. When a node is removed,
  every other keeps its limit, reserve and usage.

**Each kind of call** does this, on a sound tree whose grants add up:

- A limit is accepted exactly when the tree would be sound with it. A refusal names one of the rules
  that it would break, and the node where it would.
- A change of limit alters no reserve but its node's, and that one only if it gives a new one
  (src/limits.stet).
- A request is granted exactly when it fits at its node and at every node above.
- A report of usage uses up its grant first, and as much of the rest is counted as fits. If any of it
  goes uncounted, its grant is empty and its node can't be granted one more unit.
- The tree refuses a whole report exactly when one of these is true:
  - It's of 1 or more, and not one unit can be counted.
  - It frees more than was metered.
  - Its node doesn't exist, or it names a grant that isn't that node's.
- A refusal for lack of room names the node with the least, and of those the lowest. If the whole
  request or report is refused, it also gives the most that would have fitted.
- A release gives back just what's left of its grant, so a second one gives back nothing. It's never
  refused while the grant's node exists.
- A request, a report or a release changes no other node's own usage.
- A new node starts under its parent with no limit, reserve or usage, and changes no other.
- A removal is refused exactly when the node doesn't exist, is the root, has children or has usage,
  which includes what a grant holds. The refusal gives the first of those reasons.
- A removal gives the parent back just the node's limit to hand out. A request or a report that then
  names the node changes nothing.
- No change of limit, request, report, release or removal panics, however large its amounts.

**A restart** (also src/schedule.stet):

- Every node's metered usage falls to 0, and no rolled-up usage rises. Limits, reserves and what grants
  hold stay as they were, and all that's left of a grant can still be used.
- It leaves a sound tree sound, and doesn't panic on one.
- One is due exactly when the setting is on and a new month has begun since the tree was last brought
  up to date. If several have begun, it belongs to the first. No month gets two, whatever the clock does.

**What finance is told of a report** (src/metering.stet): an accepted report is entered in the monthly
figures exactly once, and a refused one at most once. The entry's `metered` and `refused` add up to
what was reported as used.

**The table of roles** (src/access.stet):

- Only an owner may change the root's limit, what restarts, or who is an owner, or send a negative
  report of a resource that restarts.
- Only an owner or an admin may manage nodes, limits, people or keys.
- Any other role may do at most one of these: ask for grants, report usage, or get rollups and monthly
  reports. A meter or a workload still sees some figures in its replies (see NOTES.md).

None of this caps what an organization uses over time of a resource that doesn't restart, since an
admin or a meter can make room by reporting that it was freed.

## What's checked at run time

A change is rolled back if the tree that it saves isn't sound. The database refuses a commit in
which an existing node's monthly figures don't add up to its usage, or a grant grows back. Nothing
sums a node's open grants at run time, so another program's write could put that wrong unnoticed. Closing
a grant by SQL, for example, leaves its quota held for good.

## What's only tested

- Each route asks for the right permission, and passes on the node, resource, amount and grant that
  were sent. A report's grant is of its own resource, and each reply says what was done.
- Each change is run under the proved rules, and is saved and loaded as it was made.
- Calls that race take turns, on one server and on two, and don't deadlock.
- A retry isn't counted twice, even after a lost reply or a crash. A repeat of a granted request shows
  what its grant holds now.
- A change is judged by its caller's role and its resource's setting as they then stand. Whoever may
  free usage can, and gets 400 if that report names a grant.
- A removed node leaves all three resources' trees or none, and gains no child afterward. Releasing one
  of its old grants is still accepted, and does nothing.
- Each change and each read applies the restart that's due, and puts it in the right month, even around
  midnight. `restarts_at` gives the time of the next one.
- A report of which nothing fits is entered for finance too. The entry and the reply split a report
  into counted and refused as the tree did.
- Rollups show the tree's totals although they're cached, and monthly reports add up their entries
  correctly.
- Names are checked, API keys work until they're revoked, and a new platform account takes over.
- Organizations are kept apart. The tests of that don't cover timing, or the gaps in ids (see NOTES.md).

`stet prove` proves the claims, and `stet test --scripts` runs the tests. Most modules have theirs
beside them, as src/grants.stet has src/grants.tests. These cut across the modules:

| File | What it tests |
|-|-|
| src/model.tests | The service agrees with a plain model of the spec on every refusal, rollup, open grant, repeated request and monthly figure. It takes random steps on all three resources for over a year, turns restarts on and off, and removes nodes. |
| src/retries.tests | A call is repeated later, at the same time as the first, or after a fault. |
| src/overruns.tests | A report doesn't all fit, including when it races or is retried. |
| src/removals.tests | A node is removed, including in a race with a request, a report or a new child. |
| src/locks.tests | Every kind of write is sent at once, in twenty orders, and none deadlocks. |
| src/main.tests | Every route is tried as other organizations and as lesser roles. |
| src/secrecy.tests | An outsider's reads and refusals don't change with an organization's data. |
| test/races.py | Two built servers race for one reserve, for one limit and with removals. |
| test/largest.py | Two built servers handle 1,000 nodes, and a report on 50,000 removed ones. It can't move their clock, so it makes a restart due by storing an earlier month's rows. |
| test/takeover.py | A new platform account takes over 50,000 organizations, while another is removing the old one. |
| test/readme.py | This file's commands run against a built server, and print what's shown. |
