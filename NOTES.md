# Notes

## Open questions about the spec
- **What becomes of a metering report that doesn't fit the quota?** The usage has already happened,
  but the spec lets nothing go past limit and reserve. The report is refused as a request would be,
  and its amount shows in the monthly report's `refused` columns, so that finance still sees it.
  It's refused whole, even if its grant covers all but one unit, and releasing that grant then gives
  back what was really used. The alternative is to record the part that fits.
- **Is granted usage counted again when an agent reports it?** A grant counts as usage at once. A
  report that names the grant uses that up first, and only the rest is new. One that names no grant
  is all new.
- **Does usage start again each month?** No, for any of the three resources. It falls only when an
  agent reports a negative amount or a grant is released.
- **May a parent's own usage take up what it handed to its children or set aside?** Yes. A limit
  caps rolled-up usage and guarantees nothing, so a project that's within its limit can be refused
  because its department ran out.
- **May one organization tell how busy the others are?** It can. The ids of nodes and of grants come
  from counters that all share, so the gaps in its own show roughly how many the others have made.
  They don't show whose those are, or any name or amount.
- **May a meter or a workload see usage?** They can, though they get no rollups or reports. A report
  of 0 on any node returns its own and rolled-up usage, and a request that's too large returns its
  room. The alternative is to leave those figures out of their replies.
- **Who sets an organization's own limit?** Its owners, who can raise it at will and can remove the
  platform team. The alternative is that only the platform team may.
- **Should a key end when its creator is removed?** It doesn't, so that agents keep running. A removed
  admin who kept a key's secret can use it until it's revoked. The list of keys shows who made each.
- **How much may one organization ask of the service?** Nothing limits its rate, and every grant is
  kept for good. Its writes take turns, and are slower the deeper the node, so a flood of them also
  delays other organizations. The alternative is a limit on each one's calls, or on a tree's depth.

## Rules that must always hold
1. A node's rolled-up usage is its own usage plus its children's rolled-up usage, and a dashboard is
   never shown totals from before a change that has been answered.
2. A child goes over its limit only by borrowing its parent's unused reserve. Children together
   never borrow more than that reserve, and an organization never goes over its limit.
3. The limits that a parent hands to its children, plus its reserve, never exceed its own limit.
4. A refused request changes no usage anywhere.
5. A request that fits is granted, and a refusal names a node that really ran out.
6. Nothing is counted twice or given back twice, however often its sender retries a call within a day.
7. Nobody sees or changes an organization that they aren't in, or does more than their role allows.
8. A key can be revoked however busy it is, and saves nothing after that.

## Other rules that a user would notice
- A child borrows only from its own parent's reserve, and not from a sibling's unused limit or what
  the parent hasn't handed out. What it borrows also counts against every node above it.
- Borrowing is first come, first served, and is paid back as soon as usage falls.
- A new node's limit is 0. It can still borrow.
- If several nodes lack room, a refusal names the one with the least, and of those the lowest. When a
  reserve runs out, that's the child that needed to borrow.
- A request is granted whole or not at all.
- A limit can be lowered under a node's usage only if the parent's unused reserve covers the gap. A
  reserve can't be lowered under what has been borrowed.
- A grant never expires. Releasing it gives back only what agents haven't reported against it, and
  releasing it again does nothing. An admin releases the grants of a key that has been revoked.
- A report can free only metered usage, and not what a grant holds. A refused report was never added,
  so an agent shouldn't free it later.
- An idempotency key lasts a day, and belongs to the person or API key that sent it. A refused request
  for a grant is judged afresh under the same key, and so is a report that freed too much. A report
  that didn't fit stays refused. A repeat gets the first reply, even if its grant has been released.
- Usage belongs to the month, in UTC, when the service saved it. A report on any month lists the nodes
  that exist now, and one on a month that isn't over shows the figures so far.
- An organization has at most 1,000 nodes, at any depth. A project has no children, and siblings have
  different names. A node can't be renamed, moved or deleted.
- Each organization is a tree of its own, and nothing limits the sum of their limits.
- Anyone can make an account, which reaches nothing until an admin adds it by its id. The account
  isn't asked, and may be in several organizations.
- Nobody can change or remove their own role, so an organization always has an owner. An owner can
  remove the platform team's account.
- An API key covers its whole organization, and outlasts its creator. It gets 401 on a route that's
  only for people.
- Revoking a key waits for the writes that it has under way. A call that's retried with a new key is
  counted again.
