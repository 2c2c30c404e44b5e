# Reviews

## 2027-01-07, at 3886a16: no bug found

### What was tried
Most of this ran on two built servers that shared one database, whose clock I could move.

- **The rules.** 10,800 random steps agreed with a separate model, on each answer, rollup and figure
  of the monthly reports. They mixed limits, grants, reports, repeats, releases, removals and restarts.
- **Odd input.** Names with quotes, formulas, line ends and NUL, the edges of amounts, ids and months,
  and bad paging. Each was handled or got a 4xx.
- **Strangers.** Each kind of key on other roles' routes, and on another organization's nodes and
  grants. Repeats from a new session, and from people who had been demoted or removed.
- **Callers at once.** 400 removals each raced with a request, a report, a new child and a second
  removal. None of 3,000 rollups was stale after a write. 50 copies of one report counted once.
- **Crashes at midnight.** 20 callers retried across New Year, with the database's zone at UTC+14,
  while I killed a server eight times and cut its connections. Finance's figures matched the replies
  to the unit, and December's report never changed.
- **Size.** 1,000 nodes, side by side and in one chain, with all three restarts due. Ten years of
  figures, and up to 250,000 removed nodes, both of which I stored by SQL.

### For the owner to decide
Each of these follows from a rule or a gap in README.md or NOTES.md, but could hurt a user.

1. **An admin can get around the organization's cap.** With a limit of 100, an admin reported 100,
   −100 and 100 of compute, and each got 200. Finance sees 200 metered. README.md says that staying
   the only owner caps an organization, but any admin or meter can free what's been used up. Should
   they be able to?
2. **A removed admin can still change usage,** through keys that they made. One freed all 100 of a
   project's usage, and then took its whole quota as a grant. Should their keys end when they leave?
3. **Some real usage never reaches finance.** A job was granted 10 and released it, and its project
   was removed. Its agent's late report of 10 got 404, and the month shows 0 metered and 0 refused. A
   report that names a wrong grant is lost likewise. Should those show as refused?
4. **Freeing last month's usage takes away this month's.** With 21 metered before a restart and 30
   after it, a report of −21 got 200 and left 9. README.md forbids that, but the service can't tell,
   so it would do the same to a report that was sent just before midnight and arrived after it.
5. **A retry can count twice.** One report of 7, under one idempotency key, came to 14 when it was
   sent again with a new API key, and to 21 when it was sent again 25 hours later.
6. **A lost workload's grant is held for good.** Two restarts after its key was revoked, a grant of the
   whole limit still blocked a request for 1. An admin has to notice, and release it.
7. **A parent can crowd out its children.** A workload may ask at any node. With all 100 granted at the
   root, a project that had used none of its 50 was refused 1.
8. **A second owner can shut the platform team out.** One removed the team's account, and raised the
   organization's limit to 2^53 − 1. The team then got 404, and no route lets it back in.
9. **Very many removed nodes break a month's report.** With 150,000 that were used and removed in one
   month, the root's report took 2.5 s. With 250,000 it got 507 `over_memory`, and one project's
   took 4 s. Nothing limits their number or clears them away.
10. **A very deep tree is slow.** Low in a chain of 1,000 nodes, an organization saves five to ten
    reports a second, against 80 with the nodes side by side. Of 300 at once, 120 got 503 and counted
    nothing. With 100 at once, another organization's request took up to 270 ms instead of 8.

## 2027-01-07, second review, at 12faca5: no bug found

### What was tried
This looked where the first review hadn't, on one or two built servers and Postgres 15.

- **Accounts.** Names that resemble another account's, or a key's id. Keys on people's routes. Repeats
  after a promotion, a new password, and a change of role in another organization.
- **Taking access away under load.** Revoking a key, removing or demoting an admin, a new password and
  logging out, each while that caller had 4 to 64 reports under way. Each took under half a second, and
  nothing was saved after its reply. In 150 races, three owners removed each other and revoked busy
  keys. None deadlocked, and each left an owner.
- **Upgrades.** Data from the first build (5c9d595) went through 01c5867 and 1588331 to this one, with
  the same figures and the same replies to repeats. Its usage then restarted, and a node of its was
  removed. Those three builds refuse the new database. Three copies can start on an empty one at once.
- **Database trouble.** Jobs asked, reported and released, often hanging up and retrying, while I
  crashed Postgres four times (2,958 jobs) or froze a server six times (616). Usage and finance's
  figures were exact. I also tried a dump and restore, one of them under a running server, and other
  defaults for isolation and dates.
- **Long lists and old data.** Paging through 1,000 keys, 231 people, 451 organizations and 450 grants
  missed and repeated none. With 2.3 million grants, and 90,000 nodes in other organizations, both
  stored by SQL, calls on a small tree still took under 10 ms.

### For the owner to decide
These are beside the ten above, and I saw each happen. I count none as a bug, since each follows from a
documented rule or from a fault outside the service. The first comes closest: NOTES.md says that a
saved restart is never undone, but not that later months then go without one.

1. **A clock that's briefly ahead stops restarts until that date comes.** One report arrived while the
   database's clock was a year ahead. Once the clock was right again, the project filled its 20 and was
   still refused in February, with `restarts_at` 2028-02-01. Finance's February closed at 0, and the 20
   went into January 2028. Turning the setting off and on didn't help. Should there be a way back?
2. **Nobody can recover a lost password, even the platform team's.** Starting with a new
   ADMIN_PASSWORD changed nothing, and the old one still worked. A new ADMIN_NAME made an account that
   was in no existing organization. So where the team is the only owner, as README.md advises, losing
   its password fixes the root's limit and restarts for good.
3. **A rerun job can be told that it has quota when it has none.** A job was granted all 20 of a
   project's limit and released it, and another job took the 20. Rerun under its old idempotency key,
   the first got 201 with `held` 20. README.md doesn't warn that each run needs a new key.
4. **Granted usage is refused if its report is late, or doesn't name the grant.** A job with a grant of
   the whole 20 used it, and its agent reported 20 without the grant. That got 409, finance saw 0
   metered and 20 refused, and after the release the 20 could be granted again. A report that named its
   grant also got 409, once that was released and another job had the room. A meter can't list grants,
   so each job has to pass its grant's id to its agent, and wait for the last report before releasing.
5. **Changing a limit wipes its reserve, unless that's sent again.** A root with a limit of 100 and a
   reserve of 30 was given `{"limit":200}`, and its child was then refused a burst of 1.
6. **A limit of 0 doesn't stop a project.** One borrowed its parent's whole reserve of 30, and its
   sibling was refused a burst of 1. Should an admin be able to keep one project from borrowing?
7. **One stalled organization holds up the others' writes.** While I locked its rows by SQL for 20 s,
   with 40 of its reports waiting, another organization's report on that server took 18.6 s. A frozen
   server held up an organization's reports on the other server for up to 9 s.
8. **A restore brings back revoked keys.** A meter's key that was revoked after the dump worked again.
   README.md says nothing of backups, and `stet doc SQL-OPERATIONS.backups` has the steps to take.
9. **Closing a grant by SQL strands its quota.** The database let me set an open grant's `held` to 0.
   Its node went on holding 20, releasing the grant did nothing, and the node couldn't be removed.
