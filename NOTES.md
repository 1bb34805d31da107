# Notes

## Rules that must always hold
1. Everyone has exactly one meal: the meals across all diets add up to guest seats plus staff
   plates.
2. The guarantee is the guest count at the first cutoff, and nothing changes or erases it afterward,
   not even an approval.
3. A host is billed for the greater of the guarantee and the current count, and never for staff.
4. The guest count is closed from the second cutoff on, and every meal from the third. Until then, a
   revision that adds up is accepted. What's closed changes only by an approved request, by exactly
   what was asked, and once. The kitchen is shown each such change.
5. No cutoff or start is ever set in the past, and a cutoff that has passed never reopens.
6. No time is set after the year 9999, so that clients can parse it.
7. A postponement moves the start by exactly the days asked, and changes no guests, no staff plates
   and no other event. A banquet that has started is never postponed.
8. An event's guests change only by its host's revision or approved request, so it's booked with
   none. Only coordinators change its schedule or its staff plates, postpone it, or approve or decline
   a request. Only the host who asked withdraws one, and the kitchen changes nothing.
9. No host sees another's event, or learns of a request that isn't theirs. The kitchen isn't told an
   event's host, guarantee or bill, nor a request's reason or who asked.
10. An event keeps its name and its host. People keep their role and are never deleted, and only their
    tokens end. A request is never erased or reworded, and once it's settled it never changes.
11. No event, host or kitchen worker is given a name that holds a control character, and no request
    such a reason.
12. A write's body or a query parameter that the route doesn't take is refused. Only the health check
    ignores its query.
13. A call that's refused changes nothing, and a change that was acknowledged survives a crash.
14. Data that's already saved still opens, even if it's older than rule 6 or 11. It shows as it is,
    and works as any other does. A time after the year 9999 stays until the schedule is changed.

## Other rules
- Guests and staff each have their own list of diets, and each has to add up by itself.
- A passed cutoff is saved a moment afterward, or along with a request that's accepted. A revision
  that's refused doesn't save it, so setting the clock back just then still reopens it.
- A revision, a request or a postponement is judged by when its turn comes to be saved, and not by
  when it was sent. Reads show only what's saved, so they may show the old stage for a moment after a
  cutoff, or for as long as the disk takes no writes.
- On a full disk, revisions, new schedules, postponements, and making or settling a request get 507.
  Cutoffs and revoked tokens are still saved, while a small reserve lasts.
- An event whose host has sent no count by the first cutoff has a guarantee of 0.
- Sending the guests, the staff plates or the start that's already there succeeds at any stage, even
  once that start has gone by.
- A host isn't told when a cutoff moves, even if it's brought forward to a moment from now.
- `starts_at` may be changed at any stage, to a time that's still ahead and isn't before
  `diets_close_at`.
- Every coordinator manages every event, and all kitchen staff see every event's totals.
- A name has 1 to 200 characters, isn't blank, and is kept just as it was sent. An event has up to
  1,000,000 guests, and as many staff plates.
- A write that takes no body accepts `{}` with any spacing, but not a body that's only spaces. A body
  of over 16 KiB gets 413 from every write, and a read ignores its body.
- A request has to have `count_change` and `meal_changes`, even if they're `0` and `{}`.
- Nobody can withdraw a request for staff plates, so a coordinator declines it instead.
- A pending request outlasts its asker's token, and can still be approved.
- Requests and late changes stay in the order that they were made and approved, even if the clock is
  set back and their times are out of order.
