# Reviews

The owner has answered every question below. 4, 10 and 11 are now refused, and the others are settled
as built.

## 2027-01-06, at 8542298 (after postponing was added)

**No bug found.**

Tried on the built server:
- Odd numbers, times, names, JSON, cursors and idempotency keys, the edges of `days`, of a range of
  dates and of the year 9999, and calls by a stranger, another host and the kitchen.
- Postponing at each stage, and revising and postponing 600 events while their cutoffs passed.
- 3,000 one-day postponements, each sent twice under its key, from 16 clients and through 16 kills.
  All four times moved by exactly 3,000 days.
- 210 events of the largest size, with 42,000 approved requests. Each list came whole in about half a
  second or less. The cutoffs of 15,000 events that passed during downtime showed in under 2 seconds.
- A second server on the same data, data behind a link, and a journal that's cut short, damaged,
  missing or replaced while in use. The server refuses or loses nothing, except as in 8 below.

The clock was moved only in simulation. A full disk and an older version's data weren't tried.

### For the owner to decide
Each of these was seen. None breaks a written rule, and most are deliberate, but each could hurt.

1. **A late postponement leaves passed cutoffs behind,** as NOTES.md's open question says. A banquet
   put off by 180 days on its eve gets 200, and only its start moves. For those six months, changing
   the count, a diet or a staff plate needs a late request, and the old guarantee stands. A storm or
   an illness will usually come that late. Should the count and diets reopen?
2. **A stale schedule undoes a postponement without warning.** cora postpones May 15 by 14 days. dan,
   who read the event before that, sends `PUT /events/:id/schedule` to start an hour later. He gets
   200, even with `If-Match`, and the banquet is back on May 15. Should that be refused?
3. **A clock that jumps ahead closes events for good.** After two minutes with the clock a year fast,
   an open event was `diets_closed`, with its guarantee fixed. Once the clock was right, a new
   schedule got `cutoff_passed` and a removal `guaranteed`. The other way, a clock set back over a
   cutoff that passed during downtime let a host lower the guarantee from 100 to 60. Should there be
   a way to put such an event right?
4. **A banquet that has been served can be postponed,** as by a wrong id. Its 100 meals then show in
   the kitchen's list for the new day. Should a start that has gone by be refused?
5. **A coordinator can set what a host owes.** dan replaced Ann's token, used it to raise her 100
   guests to 500, and moved the first cutoff to a second ahead. Her guarantee is 500 for good. Should
   a cutoff need notice before it's brought forward?
6. **A host who sends no count by the first cutoff is guaranteed 0,** so waiting escapes the minimum.
7. **The kitchen can work out a guarantee.** It's `guest_seats` just after the first cutoff.
8. **A journal that's cut short after a crash loses changes quietly,** as a partial copy of a crashed
   server's folder would. After 20 revisions, a kill, and cutting off half of what was in `state.1`,
   the server started at the third revision, and logged only an incomplete line. A crash alone lost
   nothing, and after a clean stop the server refuses the same damage.

## 2027-01-06, at e892e00 (where the review above didn't look)

**No bug found.**

Tried on the built server, with the disk's faults and the clock faked at its system calls:
- A full disk, and a kill and a restart while it was full. Writes that didn't fit got 507, cutoffs and
  revoked tokens were still saved, and writes resumed once there was room. A postponement whose sync
  failed got 503, and counted once when it was retried under its key.
- Full memory, at a limit of 64 MB, and one host using all 100,000 of a day's idempotency keys. That
  host's flood didn't stop another's revisions or late requests.
- Data saved by a build of ff66353, at every stage and with starts after the year 9999, opened by
  041f2d9 and then by this build, after kills and clean stops. Going back works as README.md says.
- A key's repeat a minute before and after its day ends, and a restart with the clock 45 days back.
- Paging through 120 events with one start, and through 12,099 pending requests while approving them.
  Cursors from another list, host or filter, and from a removed event. None skipped or gave away a row.
- 160 racing requests, of which 100 were accepted, and two coordinators racing to approve those, of
  which just the 10 that fitted were applied.
- Times a microsecond apart, and 16 odd values of `COORDINATOR_TOKENS`, such as a coordinator named
  with a host's id. The tokens that were searched for weren't in the data folder or the log.

A real full file system and a real power failure weren't tried.

### For the owner to decide
The ticket for late requests (a0e67f5) already settled 2, 5 and 7 above as built, though that was
before postponing had a route. These are new. Each was seen, and none breaks a written rule.

9. **A request made with a stolen token outlasts it, unmarked,** as NOTES.md allows. Ann's token asked
   for 400 more guests, and cora replaced it. dan's queue showed the request as before, and approving
   it took Ann's bill from 100 to 500. Should such a request be marked, or declined?
10. **A start can be moved into the past.** With diets closed and the banquet a day off, a schedule
    whose `starts_at` was its `diets_close_at` got 200. Its 100 meals then left the kitchen's list
    from now on. Should a new start that has gone by be refused?
11. **An approval ignores its body.** Approving a request for 10 more guests, with a body that said 2,
    got 200 and added all 10. Should a body be refused, in case someone means to approve just a part?
12. **`GET /healthz` says `ok` on a full disk.** Ann's reduction from 100 guests to 5 got 507, and the
    cutoff then fixed her guarantee at 100, which no late request lowers. Should the health check
    warn the venue that writes are failing?
13. **Copying a busy server's folder isn't a safe backup.** One of 12 such copies was refused as
    damaged, and the others opened with at least as many events as had been booked. README.md advises
    a backup without saying how. Should it say to stop the server first?
