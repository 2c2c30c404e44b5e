# Notes

## Open questions about the spec
- **What becomes of a metering report that doesn't fit the quota?** The usage has already happened,
  but the spec lets nothing go past limit and reserve. The report is refused as a request would be,
  and its amount shows in the monthly report's `refused` columns, so that finance still sees it.
- **Is granted usage counted again when an agent reports it?** A grant counts as usage at once. A
  report that names the grant uses that up first, and only the rest is new. One that names no grant
  is all new.
- **Does usage start again each month?** No, for any of the three resources. It falls only when an
  agent reports a negative amount or a grant is released.
- **May a parent's own usage take up what it handed to its children or set aside?** Yes. A limit
  caps rolled-up usage and guarantees nothing, so a project that's within its limit can be refused
  because its department ran out.

## Rules that must always hold
1. A node's rolled-up usage is its own usage plus its children's rolled-up usage, and a dashboard is
   never shown totals from before a change that has been answered.
2. A child goes over its limit only by borrowing its parent's unused reserve. Children together
   never borrow more than that reserve, and an organization never goes over its limit.
3. The limits that a parent hands to its children, plus its reserve, never exceed its own limit.
4. A refused request changes no usage anywhere.
5. A request that fits is granted, and a refusal names a node that really ran out.
6. Nothing is counted twice or given back twice, however often a call is retried.
7. Nobody sees or changes an organization that they aren't in, or does more than their role allows.
