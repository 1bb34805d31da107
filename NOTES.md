# Notes

## Open questions about the spec
- **Do the cutoffs apply to staff plates?** The spec doesn't say. Here "the count" is the guest
  count, so coordinators may change staff plates until diets close, and not afterward.
- **Is there one list of diets, or two?** Here guests and staff each have their own, and each has to
  add up by itself. So a host can't use up or drop a worker's meal, and needn't know how many there
  are. The kitchen sees the two added together.
- **May the count rise after the guarantee?** Here it may, until the count closes. The bill rises
  with it, but the guarantee doesn't, so the host can come back down to the guarantee.
- **May a cutoff be moved?** Here only while it's still ahead, and only to a time that's still
  ahead. So a banquet that's postponed keeps what has already been locked.
- **Should a coordinator be able to act as a host?** Here whoever issues a token sees it. So a
  coordinator can keep or replace a host's token, send a count as them, and have them billed for it.
  The alternative is a one-time invitation, from which the host makes a token of their own.
- **Does a host get notice when a cutoff is brought forward?** Here it may be moved to a moment from
  now, and the host isn't told. The alternative is a shortest notice, which the venue has to choose.
- **Can anything be put right after a cutoff?** Here nothing can. A guarantee stays even if an
  outage or a full disk kept the host from reducing in time, or the machine's clock jumped ahead. A
  host who sent no count by the second cutoff has no guests for good. A banquet that's canceled
  after it stays on the kitchen's list with all its meals. The alternative is to let coordinators
  make recorded exceptions, or mark an event as canceled while keeping its bill.
- **Should a revision from an out-of-date copy be refused?** Here the one that's saved last stands,
  and `If-Match` is ignored. So a coordinator who changes only the start can undo another's
  postponement of a cutoff, or replace their staff plates, and neither is warned. The alternative is
  a version that each revision has to name.
- **Is the guarantee a secret from the kitchen?** Here it isn't shown to them, but they see the
  guest count as it changes, so a cook who looks at the first cutoff knows it. An event's name may
  give away its host too. The alternative is to show them no count until later.

## Rules that must always hold
1. Everyone has exactly one meal: the meals across all diets add up to guest seats plus staff
   plates. A revision that would break this changes nothing.
2. The guarantee is the guest count at the first cutoff, and nothing changes or erases it afterward.
3. A host is billed for the greater of the guarantee and the current count, and never for staff.
4. The guest count can't change from the second cutoff on, nor any meal from the third. Until then,
   a revision that adds up is accepted.
5. Nobody is locked out by a backdated cutoff, and a cutoff that has passed never reopens.
6. Only an event's host changes its guests, so it's booked with none. Only coordinators change its
   cutoffs and staff plates. No host sees another's event, and the kitchen changes nothing.
7. A change that was acknowledged survives a crash.
8. An event keeps its name and its host. People keep their role and are never deleted, and only their
   tokens end.
9. The kitchen isn't told an event's host, guarantee or bill.
10. No time is set after the year 9999, so that clients can parse it. An event that was saved with
    one by an earlier version keeps it until a coordinator changes its schedule.

## Other rules
- A passed cutoff is saved, and from then on setting the machine's clock back doesn't reopen it.
  Until then it does, even if a revision was refused meanwhile.
- A revision is judged by when its turn comes to be saved, and not by when it was sent. Reads show
  only what's saved, so they may show the old stage for a moment after a cutoff, or for as long as
  the disk takes no writes.
- On a full disk, revisions and new schedules get 507. Cutoffs and revoked tokens are still saved,
  while a small reserve lasts.
- An event whose host has sent no count by the first cutoff has a guarantee of 0.
- Sending the guests or staff plates that are already there succeeds at any stage.
- `starts_at` may be changed at any stage, as long as it isn't before `diets_close_at`.
- Every coordinator manages every event, and all kitchen staff see every event's totals.
- A name has 1 to 200 characters. An event has up to 1,000,000 guests, and as many staff plates.
