# Notes

## Open questions about the spec
- **Do the cutoffs apply to staff plates?** The spec doesn't say. Here "the count" is the guest
  count, so coordinators may change staff plates until diets close, and not afterward.
- **Is there one list of diets, or two?** Here guests and staff each have their own, and each has to
  add up by itself. So a host can't use up or drop a worker's meal, and needn't know how many there
  are. The kitchen sees the two added together.
- **May the count rise after the guarantee?** Here it may, until the count closes. The bill rises
  with it, but the guarantee doesn't, so the host can come back down to the guarantee.
- **May a cutoff be moved?** Here only while it's still ahead, and only to a time that's still
  ahead. So a banquet that's postponed keeps what has already been locked.

## Rules that must always hold
1. Everyone has exactly one meal: the meals across all diets add up to guest seats plus staff
   plates. A revision that would break this changes nothing.
2. The guarantee is the guest count at the first cutoff, and nothing changes or erases it afterward.
3. A host is billed for the greater of the guarantee and the current count, and never for staff.
4. The guest count can't change from the second cutoff on, nor any meal from the third. Until then,
   a revision that adds up is accepted.
5. Nobody is locked out by a backdated cutoff, and a cutoff that has passed never reopens.
6. Only an event's host changes its guests, so it's booked with none. Only coordinators change its
   cutoffs and staff plates. No host sees another's event, and the kitchen changes nothing.
7. A change that was acknowledged survives a crash.
8. An event keeps its name and its host. People keep their role and are never deleted, and only their
   tokens end.
9. The kitchen isn't told an event's host, guarantee or bill.
10. No time is set after the year 9999, so that clients can parse it. An event that was saved with
    one by an earlier version keeps it until a coordinator changes its schedule.

## Other rules
- A passed cutoff is saved, so setting the machine's clock back doesn't reopen it. A clock that
  jumps ahead therefore closes cutoffs for good.
- A revision is judged by when its turn comes to be saved, and not by when it was sent. Reads show
  only what's saved, so they may show a new stage a moment after its cutoff.
- An event whose host has sent no count by the first cutoff has a guarantee of 0.
- Sending the guests or staff plates that are already there succeeds at any stage.
- When two revisions of the same part overlap, the one that's saved last stands.
- `starts_at` may be changed at any stage, as long as it isn't before `diets_close_at`.
- Every coordinator manages every event, and all kitchen staff see every event's totals.
- The kitchen sees the guest count as it changes, so a cook who looks at the first cutoff could work
  out the guarantee. An event's name may give away its host too.
- Whoever issues a token sees it, so a coordinator could act as a host by replacing theirs.
- A name has 1 to 200 characters. An event has up to 1,000,000 guests, and as many staff plates.
