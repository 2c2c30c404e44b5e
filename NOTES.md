# Notes

## Open questions about the spec
None.

## Rules that must always hold
1. A node's rolled-up usage is its own usage plus its children's rolled-up usage. A dashboard is never
   shown totals from before a restart, or from before a change that has been answered.
2. A child goes over its limit only by borrowing its parent's unused reserve, whether through a request
   or a report. Children together never borrow more than that reserve, and an organization never goes
   over its limit.
3. The limits that a parent hands to its children, plus its reserve, never exceed its own limit. A
   reserve changes only when a call gives a new one.
4. A call that gets 409, or is refused in any other way, changes no usage anywhere.
5. A request that fits is granted, and no part of a report is refused while there's room for it. A
   refusal names a node that really ran out.
6. However often its sender repeats a call within a day, nothing is counted twice or given back twice,
   and a workload is never told that a grant holds more than it does.
7. Every unit that an agent reports as used is either counted or shown to finance as refused, exactly
   once. A call that's turned away for another reason, such as naming a wrong grant, is in neither.
8. Nobody sees or changes an organization that they aren't in, or does more than their role allows.
9. A key can be revoked however busy it is, and saves nothing after that.
10. A restart happens once a month, to the whole tree at once, and all of these rules hold across it. It
    takes away just what was metered before that midnight, and nothing that a grant holds.
11. While a resource restarts, only a restart or an owner lowers its metered usage.
12. A month's figures never change once it has ended, and a call that arrives around midnight is
    judged against the quota of the month whose figures show it.
13. A node that has usage or children is never removed, and a removed node never gains either, even
    when the calls arrive together. A removal changes no other node's limit, reserve or usage, and no
    month's figures.

## Other rules that a user would notice

### Limits and borrowing
- A child can't borrow a sibling's unused limit, or what its parent hasn't handed out. What it borrows
  also counts against every node above it.
- Borrowing is first come, first served, and is paid back as soon as usage falls. A limit of 0 doesn't
  keep a node from borrowing, so one project can take its parent's whole reserve.
- A parent's own usage may crowd out its children. A limit caps rolled-up usage and guarantees
  nothing, so a project that's within its limit can be refused because its department ran out.
- When a reserve runs out, the refusal or the report's `ran_out` names the child that needed to borrow.
- A limit can be lowered under a node's usage only if the parent's unused reserve covers the gap. A
  reserve can't be lowered under what has been borrowed.
- Each organization is a tree of its own, and nothing limits the sum of their limits.

### Grants, reports and repeats
- A request is granted whole or not at all.
- A grant never expires, so a lost workload's is held until an admin releases it. That goes for the
  grants of a revoked key too.
- An admin's or a meter's negative report of a resource that restarts gets 403 whatever node or grant
  it names. That goes by the setting as the report's turn begins, and not by when the usage was metered.
- An idempotency key belongs to the person or API key that sent it, so a call that's retried with
  another API key, or after more than a day, is counted again. Otherwise:
  - A refused request for a grant is judged afresh, and so is a refused negative report.
  - A repeat of a granted request is answered even if its sender has been demoted.
  - Any other repeat gets the first reply, even if there's room by then, its grant has been released,
    its month has ended or its node has been removed.

### Months and restarts
- Usage belongs to the month, in UTC, when the service saved it, even if it names an older grant. An
  organization's changes take turns, and each goes by the database's clock as its turn begins. If one
  is still being saved at midnight, the new month's rollups and monthly reports wait for it.
- A report on any month lists every node that exists now, even one that was added since. One on a month
  that isn't over shows the figures so far, and a month that hasn't begun shows no restart yet.
- Whether a resource restarts goes by how its setting stood when the month ended, so changing that
  doesn't undo or skip a restart whose time has passed.
- `restarts_at` doesn't promise room. What open grants hold stays, and a request may exceed the limit.
- If the database's clock is set back over the start of a month, the last one may reopen, but a restart
  that a change has saved is never undone or repeated.

### Nodes and names
- Departments nest to any depth, a project has no children, and siblings have different names. A node
  can't be renamed or moved.
- White space in a name is Unicode's White_Space, so a name of only zero-width characters is accepted.
- A limit, a reserve or a grant that holds nothing doesn't keep a node from being removed. A late
  report on a removed node gets 404 even if it names one of that node's grants, so finance isn't shown
  that usage. In a monthly report, its id tells it apart from a node that has taken its name.

### People and keys
- Anyone can make an account, which reaches nothing until an admin adds it by its id. The account
  isn't asked, and may be in several organizations.
- Nobody can change or remove their own role, so an organization always has an owner. An owner can
  remove or demote the platform team's accounts, and no later one then joins that organization.
- A platform account takes over organizations only as it's added, so it doesn't join those that another
  creates later. An earlier one can still log in and create them, if its password is found.
- An API key covers its whole organization, and gets 401 on a route that's only for people.
- A key's label may be blank, and may have any character but a NUL.
- A key outlasts its creator, so a removed admin who kept its secret can use it until it's revoked.
  The list of keys shows who made each. Revoking one waits for the writes that it has under way.
- Meters and workloads may see the figures in their replies. A report of 0 on any node returns its own
  and rolled-up usage, and a request that's too large returns its room.
- The ids of nodes and of grants have gaps, which show roughly how many other organizations have made.
  They don't show whose those are, or any name or amount.

### Load
- There's no rate limit, and every grant and removed node is kept for good. So one organization's flood
  of calls can delay the others', and so can its writes if they're stalled in the database.
