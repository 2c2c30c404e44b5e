# Reviews

## 2027-01-07, at 3886a16: no bug found

### What was tried
Most of this ran on two built servers that shared one database, whose clock I could move.

- **The rules.** 10,800 random steps agreed with a separate model, on each answer, rollup and figure
  of the monthly reports. They mixed limits, grants, reports, repeats, releases, removals and restarts.
- **Odd input.** Names with quotes, formulas, line ends and NUL, the edges of amounts, ids and months,
  and bad paging. Each was handled or got a 4xx.
- **Strangers.** Each kind of key on other roles' routes, and on another organization's nodes and
  grants. Repeats from a new session, and from people who had been demoted or removed.
- **Callers at once.** 400 removals each raced with a request, a report, a new child and a second
  removal. None of 3,000 rollups was stale after a write. 50 copies of one report counted once.
- **Crashes at midnight.** 20 callers retried across New Year, with the database's zone at UTC+14,
  while I killed a server eight times and cut its connections. Finance's figures matched the replies
  to the unit, and December's report never changed.
- **Size.** 1,000 nodes, side by side and in one chain, with all three restarts due. Ten years of
  figures, and up to 250,000 removed nodes, both of which I stored by SQL.

### For the owner to decide
Each of these follows from a rule or a gap in README.md or NOTES.md, but could hurt a user.

1. **An admin can get around the organization's cap.** With a limit of 100, an admin reported 100,
   −100 and 100 of compute, and each got 200. Finance sees 200 metered. README.md says that staying
   the only owner caps an organization, but any admin or meter can free what's been used up. Should
   they be able to?
2. **A removed admin can still change usage,** through keys that they made. One freed all 100 of a
   project's usage, and then took its whole quota as a grant. Should their keys end when they leave?
3. **Some real usage never reaches finance.** A job was granted 10 and released it, and its project
   was removed. Its agent's late report of 10 got 404, and the month shows 0 metered and 0 refused. A
   report that names a wrong grant is lost likewise. Should those show as refused?
4. **Freeing last month's usage takes away this month's.** With 21 metered before a restart and 30
   after it, a report of −21 got 200 and left 9. README.md forbids that, but the service can't tell,
   so it would do the same to a report that was sent just before midnight and arrived after it.
5. **A retry can count twice.** One report of 7, under one idempotency key, came to 14 when it was
   sent again with a new API key, and to 21 when it was sent again 25 hours later.
6. **A lost workload's grant is held for good.** Two restarts after its key was revoked, a grant of the
   whole limit still blocked a request for 1. An admin has to notice, and release it.
7. **A parent can crowd out its children.** A workload may ask at any node. With all 100 granted at the
   root, a project that had used none of its 50 was refused 1.
8. **A second owner can shut the platform team out.** One removed the team's account, and raised the
   organization's limit to 2^53 − 1. The team then got 404, and no route lets it back in.
9. **Very many removed nodes break a month's report.** With 150,000 that were used and removed in one
   month, the root's report took 2.5 s. With 250,000 it got 507 `over_memory`, and one project's
   took 4 s. Nothing limits their number or clears them away.
10. **A very deep tree is slow.** Low in a chain of 1,000 nodes, an organization saves five to ten
    reports a second, against 80 with the nodes side by side. Of 300 at once, 120 got 503 and counted
    nothing. With 100 at once, another organization's request took up to 270 ms instead of 8.
