# Notes

## Open questions about the spec
None.

## Rules that must always hold
1. A node's rolled-up usage is its own usage plus its children's rolled-up usage, and a dashboard is
   never shown totals from before a change that has been answered.
2. A child goes over its limit only by borrowing its parent's unused reserve. Children together
   never borrow more than that reserve, and an organization never goes over its limit.
3. The limits that a parent hands to its children, plus its reserve, never exceed its own limit.
4. A call that gets 409, or is refused in any other way, changes no usage anywhere.
5. A request that fits is granted, and a refusal names a node that really ran out.
6. Nothing is counted twice or given back twice, however often its sender retries a call within a day.
7. Nobody sees or changes an organization that they aren't in, or does more than their role allows.
8. A key can be revoked however busy it is, and saves nothing after that.
9. Every unit that an agent reports as used is either counted or shown to finance as refused, exactly
   once. A call that's turned away for another reason, such as naming a wrong grant, is in neither.
10. No part of a report is refused while there's room for it, and no report takes a node past its
    limit and what it can borrow.
11. A restart happens once a month, to the whole tree at once. It takes away just what was metered
    before that midnight, and nothing that a grant holds or that was reported after it.
12. A month's figures never change once it has ended, and a call that arrives around midnight is
    judged against the quota of the month whose figures show it.
13. No dashboard is shown last month's totals after a restart, and the rules above hold across it.
14. A node that has usage or children is never removed, and a removed node never gains either, even
    when the calls arrive together.
15. Removing a node changes no other node's limit, reserve or usage, and no month's figures.
16. A workload is never told that a grant holds more than it does.
17. A reserve changes only when a call gives a new one.
18. While a resource restarts, only a restart or an owner lowers its metered usage.

## Other rules that a user would notice
- A child borrows only from its own parent's reserve, and not from a sibling's unused limit or what
  the parent hasn't handed out. What it borrows also counts against every node above it.
- Borrowing is first come, first served, and is paid back as soon as usage falls.
- A parent's own usage may crowd out its children. A limit caps rolled-up usage and guarantees
  nothing, so a project that's within its limit can be refused because its department ran out.
- A new node's limit is 0. It can still borrow.
- If several nodes lack room, a refusal names the one with the least, and of those the lowest. When a
  reserve runs out, that's the child that needed to borrow. A report's `ran_out` is chosen likewise.
- A request is granted whole or not at all.
- A grant counts as usage at once, and a report avoids being counted twice only by naming its grant.
  One that names no grant is all new usage.
- A limit can be lowered under a node's usage only if the parent's unused reserve covers the gap. A
  reserve can't be lowered under what has been borrowed.
- A grant never expires. Releasing it gives back only what agents haven't reported against it, and
  releasing it again does nothing. An admin releases the grants of a key that has been revoked.
- A report can free only metered usage, and not what a grant holds or a restart has taken away. One
  that would free more is refused whole.
- An admin's or a meter's negative report of a resource that restarts gets 403 whatever node or grant
  it names. That goes by the setting as the report's turn begins, and not by when the usage was metered.
- An idempotency key lasts a day, and belongs to the person or API key that sent it. A refused request
  for a grant is judged afresh under the same key, and so is a refused negative report. Whatever
  part of a report didn't fit stays refused, even once there's room. A repeat of a granted request
  tells how its grant stands now, even if its sender has been demoted. Any other repeat gets the first
  reply, even if its grant has been released, its month has ended or its node has been removed.
- Usage belongs to the month, in UTC, when the service saved it, even if it names an older grant. An
  organization's changes take turns, and each goes by the database's clock as its turn begins. If one
  is still being saved at midnight, the new month's rollups and monthly reports wait for it.
- A report on any month lists the nodes that exist now, and those that were removed in that month or
  since. So two rows may have one name, and their ids tell them apart. One on a month that isn't over
  shows the figures so far. A month that hasn't begun shows no restart yet.
- A removed node's own monthly report can still be downloaded, for any month.
- Whether a resource restarts goes by how its setting stood when the month ended. Changing that alters
  no usage, and doesn't undo or skip a restart whose time has passed.
- A restart shows in the month that it began, even if nobody called until months later.
- `restarts_at` doesn't promise room. What open grants hold stays, and a request may exceed the limit.
- An organization has at most 1,000 nodes, at any depth. A project has no children, and siblings have
  different names. Removed nodes count for neither. A node can't be renamed or moved.
- White space in a name is Unicode's White_Space, so a name of only zero-width characters is accepted.
  A node that an older build gave a blank name, or a control character, keeps it and goes on working.
- A key's label may be blank, and may have any character but a NUL.
- Only usage that a node has right now keeps it from being removed. What was freed, refused or taken
  by a restart doesn't, and nor does a limit, a reserve or a grant that holds nothing.
- A late report on a removed node gets 404, even if it names one of that node's grants, and finance
  isn't shown it. Releasing such a grant again still does nothing.
- Each organization is a tree of its own, and nothing limits the sum of their limits.
- Anyone can make an account, which reaches nothing until an admin adds it by its id. The account
  isn't asked, and may be in several organizations.
- Nobody can change or remove their own role, so an organization always has an owner. An owner can
  remove or demote the platform team's accounts, and no later one then joins that organization.
- A platform account takes over organizations only as it's added, so it doesn't join those that another
  creates later. An earlier one can still log in and create them, if its password is found.
- An API key covers its whole organization, and gets 401 on a route that's only for people.
- A key outlasts its creator, so a removed admin who kept its secret can use it until it's revoked.
  The list of keys shows who made each.
- Revoking a key waits for the writes that it has under way. A call that's retried with a new key is
  counted again.
- Meters and workloads may see the figures in their replies. A report of 0 on any node returns its own
  and rolled-up usage, and a request that's too large returns its room.
- The ids of nodes and of grants have gaps, which show roughly how many other organizations have made.
  They don't show whose those are, or any name or amount.
- There's no rate limit, and every grant and removed node is kept for good, so one organization's
  flood of calls can delay the others'.
- Nothing need guard against hand edits to the database. If its clock is set back over the start of a
  month, the last one may reopen, but a restart that a change has saved is never undone or repeated.
