# Reviews

## 2027-01-06, at 8542298 (after postponing was added)

**No bug found.**

Tried on the built server:
- Odd numbers, times, names, JSON, cursors and idempotency keys, the edges of `days`, of a range of
  dates and of the year 9999, and calls by a stranger, another host and the kitchen.
- Postponing at each stage, and revising and postponing 600 events while their cutoffs passed.
- 3,000 one-day postponements, each sent twice under its key, from 16 clients and through 16 kills.
  All four times moved by exactly 3,000 days.
- 210 events of the largest size, with 42,000 approved requests. Each list came whole in about half a
  second or less. The cutoffs of 15,000 events that passed during downtime showed in under 2 seconds.
- A second server on the same data, data behind a link, and a journal that's cut short, damaged,
  missing or replaced while in use. The server refuses or loses nothing, except as in 8 below.

The clock was moved only in simulation. A full disk and an older version's data weren't tried.

### For the owner to decide
Each of these was seen. None breaks a written rule, and most are deliberate, but each could hurt.

1. **A late postponement leaves passed cutoffs behind,** as NOTES.md's open question says. A banquet
   put off by 180 days on its eve gets 200, and only its start moves. For those six months, changing
   the count, a diet or a staff plate needs a late request, and the old guarantee stands. A storm or
   an illness will usually come that late. Should the count and diets reopen?
2. **A stale schedule undoes a postponement without warning.** cora postpones May 15 by 14 days. dan,
   who read the event before that, sends `PUT /events/:id/schedule` to start an hour later. He gets
   200, even with `If-Match`, and the banquet is back on May 15. Should that be refused?
3. **A clock that jumps ahead closes events for good.** After two minutes with the clock a year fast,
   an open event was `diets_closed`, with its guarantee fixed. Once the clock was right, a new
   schedule got `cutoff_passed` and a removal `guaranteed`. The other way, a clock set back over a
   cutoff that passed during downtime let a host lower the guarantee from 100 to 60. Should there be
   a way to put such an event right?
4. **A banquet that has been served can be postponed,** as by a wrong id. Its 100 meals then show in
   the kitchen's list for the new day. Should a start that has gone by be refused?
5. **A coordinator can set what a host owes.** dan replaced Ann's token, used it to raise her 100
   guests to 500, and moved the first cutoff to a second ahead. Her guarantee is 500 for good. Should
   a cutoff need notice before it's brought forward?
6. **A host who sends no count by the first cutoff is guaranteed 0,** so waiting escapes the minimum.
7. **The kitchen can work out a guarantee.** It's `guest_seats` just after the first cutoff.
8. **A journal that's cut short after a crash loses changes quietly,** as a partial copy of a crashed
   server's folder would. After 20 revisions, a kill, and cutting off half of what was in `state.1`,
   the server started at the third revision, and logged only an incomplete line. A crash alone lost
   nothing, and after a clean stop the server refuses the same damage.
