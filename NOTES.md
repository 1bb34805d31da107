# Notes

## Open questions about the spec
None.

## Rules that must always hold
1. Everyone has exactly one meal: the meals across all diets add up to guest seats plus staff
   plates. A revision or an approval that would break this changes nothing.
2. The guarantee is the guest count at the first cutoff, and nothing changes or erases it afterward,
   not even an approval.
3. A host is billed for the greater of the guarantee and the current count, and never for staff.
4. The guest count is closed from the second cutoff on, and every meal from the third. Until then, a
   revision that adds up is accepted. What's closed changes only by an approved request, by exactly
   what was asked, and once. The kitchen is shown each such change.
5. Nobody is locked out by a backdated cutoff, and a cutoff that has passed never reopens.
6. An event's guests change only by its host's revision or approved request, so it's booked with
   none. Only coordinators change its cutoffs and staff plates, or approve or decline a request. No
   host sees another's event, and the kitchen changes nothing.
7. A change that was acknowledged survives a crash.
8. An event keeps its name and its host. People keep their role and are never deleted, and only their
   tokens end.
9. The kitchen isn't told an event's host, guarantee or bill, nor a request's reason or who asked.
10. No time is set after the year 9999, so that clients can parse it. An event that was saved with
    one by an earlier version keeps it until a coordinator changes its schedule.
11. A request is never erased or reworded, and once it's settled it never changes. Only the host who
    asked withdraws it, and no host learns of a request that isn't theirs.
12. A postponement that's accepted moves the start by exactly the days asked, and one that's refused
    changes nothing.
13. Only a coordinator postpones a banquet, and doing so changes no guests, no staff plates and no
    other event.
14. A write's body or a query parameter that the route doesn't take is refused, and the refusal
    changes nothing. Only the health check ignores its query.
15. No start is ever set in the past, and a banquet that has started is never postponed.
16. No new name or reason holds a control character, and all data that's already saved still opens.
    One that was saved with such a character shows as it is, and its row works as any other does.

## Other rules
- Guests and staff each have their own list of diets, and each has to add up by itself.
- A passed cutoff is saved, and from then on setting the machine's clock back doesn't reopen it.
  Until then it does, even if a revision was refused meanwhile. A request that's accepted saves the
  cutoffs that have passed along with it.
- A revision, a request or a postponement is judged by when its turn comes to be saved, and not by
  when it was sent. Reads show only what's saved, so they may show the old stage for a moment after a
  cutoff, or for as long as the disk takes no writes.
- On a full disk, revisions, new schedules, postponements, and making or settling a request get 507.
  Cutoffs and revoked tokens are still saved, while a small reserve lasts.
- An event whose host has sent no count by the first cutoff has a guarantee of 0.
- Sending the guests or staff plates that are already there succeeds at any stage.
- The revision or schedule that's saved last stands, and `If-Match` is ignored.
- A cutoff that's still ahead may be moved to any time that's still ahead, and the host isn't told.
- `starts_at` may be changed at any stage, to a time that's still ahead and isn't before
  `diets_close_at`. Sending the start that's already there succeeds even once it has gone by.
- Whether a start has gone by is judged by the clock alone. Unlike a passed cutoff it isn't saved, so
  setting the clock back before a start lets that banquet be postponed again.
- A host sees their event's true staff plates, including any that a late request added.
- Every coordinator manages every event, and all kitchen staff see every event's totals.
- The kitchen sees the guest count as it changes, so a cook who looks at the first cutoff can work
  out the guarantee.
- Coordinators' names come from `COORDINATOR_TOKENS`, and only that setting's own rules limit them.
- A name has 1 to 200 characters. An event has up to 1,000,000 guests, and as many staff plates.
- A write that takes no body accepts `{}` with any spacing, but not a body that's only spaces. A body
  of over 16 KiB gets 413 from every write, and a read ignores its body.
- A request has to have `count_change` and `meal_changes`, even if they're `0` and `{}`.
- Nobody can withdraw a request for staff plates, so a coordinator declines it instead.
- A pending request outlasts its asker's token, and can still be approved.
- Requests and late changes stay in the order that they were made and approved, even if the clock is
  set back and their times are out of order.
