# Banquet Headcount Lock

This is an HTTP service for a venue that holds banquets. Guest lists keep shifting while the venue has
food to order, so it lets hosts revise their numbers until a series of cutoffs, and keeps the
kitchen's totals and the bill straight.

Three kinds of people use it, and each signs in with a token:
- **Coordinators** work for the venue. They add the other people, book events and set their cutoffs.
  They also order the **staff plates**, which are the meals for people who work the event. Those are
  cooked, but never billed.
- **Hosts** say how many guests are coming to their own events, and how many of them have each diet.
- **Kitchen staff** read how many meals of each diet to cook, for the guests and the staff together.

Everyone has exactly one meal, so a revision is refused unless its meals add up to its count. The
diets are `standard`, `vegetarian`, `vegan`, `gluten_free`, `halal` and `kosher`.

An event is `open` when it's booked, and each of its three cutoffs moves it to the next stage:
1. At `guarantee_at` it becomes `guaranteed`. The guest count at that moment is the **guarantee**,
   which is the least that the host pays for. The count may still change, and the host is billed for
   whichever is greater.
2. At `count_closes_at` it becomes `count_closed`. The guest count is now closed, but guests may
   still change diets, and staff plates may change.
3. At `diets_close_at` it becomes `diets_closed`, and every meal is closed, including staff plates.

What's closed changes only by a late request that a coordinator approves. Coordinators may also move
a cutoff that's still ahead, or postpone the whole banquet. NOTES.md has the finer rules.

## Running it

Run these commands in bash, from the top of this folder. They need `stet`, `openssl`, `jq` and `curl`
7.82 or later. The first few build the server, start it with one coordinator, cora, and print `ok`
once it's listening:

    stet build
    CORA=$(openssl rand -hex 16)
    COORDINATOR_TOKENS=cora:$CORA tmp/main >server.log 2>&1 &
    SERVER=$!
    curl -s --retry 10 --retry-connrefused 127.0.0.1:8080/healthz; echo

Next, cora adds a host and a cook, and books the host's gala. These print nothing, since the replies
are kept for their ids and tokens:

    call() { curl -s -H "Authorization: Bearer $1" -X "$2" "127.0.0.1:8080$3" ${4:+--json "$4"}; }

    ANN=$(call $CORA POST /people '{"name": "Ann", "role": "host"}')
    KIT=$(call $CORA POST /people '{"name": "Kit", "role": "kitchen"}')
    EVENT=$(call $CORA POST /events '{"name": "Spring gala", "host": '$(jq .id <<<"$ANN")',
      "schedule": {"guarantee_at": "2040-05-01T12:00:00Z", "count_closes_at": "2040-05-08T12:00:00Z",
        "diets_close_at": "2040-05-12T12:00:00Z", "starts_at": "2040-05-15T18:00:00Z"}}' | jq -r .id)

Ann sends her 100 guests, and cora orders 8 staff plates. Each gets the whole event back, and `jq`
picks out a few of its fields. There's no guarantee yet, because the first cutoff is still ahead:

    call $(jq -r .token <<<"$ANN") PUT /events/$EVENT/guests \
      '{"count": 100, "meals": {"standard": 90, "vegan": 10}}' | jq -c '{stage, guarantee}'
    # {"stage":"open","guarantee":null}

    call $CORA PUT /events/$EVENT/staff '{"count": 8, "meals": {"standard": 8}}' |
      jq -c '{billable_guests}'
    # {"billable_guests":100}

Kit reads the totals, and has 108 meals to cook:

    call $(jq -r .token <<<"$KIT") GET /events/$EVENT/totals | jq -c '.total_meals, .meals'
    # 108
    # {"standard":98,"vegetarian":0,"vegan":10,"gluten_free":0,"halal":0,"kosher":0}

When you've finished, `kill $SERVER` stops the server.

### Settings
`COORDINATOR_TOKENS` lists each coordinator as `name:token`, with commas between them. `HOST` and
`PORT` say where to listen, which is usually 127.0.0.1:8080. `DATA` names the folder for the data,
which is usually `data`.

### Backups
To take a backup, stop the server, wait for it to exit, and then copy the whole data folder:

    kill $SERVER; wait $SERVER
    cp -a data ~/banquet-backup-$(date +%F-%H%M%S)

Don't copy the folder while the server is running, and check that the copy finished. One that's cut
short may still open, and quietly lack the latest changes. To restore a backup, stop the server, put
the copy in place of the data folder, and start it again.

Data from earlier versions opens as it is. A version from before late requests won't start on data
that has one, so take a backup before you upgrade if you may go back.

### Two limits to know of
- **The health check says `ok` on a full disk,** even though revisions are getting 507 and cutoffs go
  on passing. Watch the disk's free space separately.
- **A schedule that was read before a postponement undoes it when it's sent.** The write that's saved
  last stands, and `If-Match` is ignored. So read the event again just before you change its schedule.

## Routes

| Route | Who | What it does |
|-|-|-|
| `POST /people` | coordinator | Adds a `host` or a `kitchen` worker, and shows their token once |
| `GET /people` | coordinator | Lists them |
| `POST`, `DELETE /people/:id/token` | coordinator | Replaces or revokes a token |
| `POST /events` | coordinator | Books an event for a host |
| `GET /events`, `GET /events/:id` | coordinator, its host | Shows events, with `guarantee` and `billable_guests` |
| `PUT /events/:id/guests` | its host | Replaces the guests' `count` and `meals`. A diet that's left out is 0 |
| `PUT /events/:id/staff` | coordinator | The same for staff plates |
| `PUT /events/:id/schedule` | coordinator | Replaces the four times. Any that changes has to be in the future |
| `POST /events/:id/postpone` | coordinator | Puts a banquet off by a number of `days` |
| `DELETE /events/:id` | coordinator | Removes an event that has no guarantee yet |
| `POST /events/:id/guests/requests` | its host | Asks for a late change to the guests |
| `POST /events/:id/staff/requests` | coordinator | The same for staff plates |
| `POST /requests/:id/approve`, `POST /requests/:id/decline` | coordinator | Settles a pending request |
| `POST /requests/:id/withdraw` | the host who asked | Takes a pending request back |
| `GET /requests`, `GET /requests/:id` | coordinator, the host who asked | Shows requests. The list is narrowed by `status` and `event`, both optional |
| `GET /events/:id/totals` | kitchen, coordinator | Shows the meals to cook, by diet, and the `late_changes` |
| `GET /totals` | kitchen, coordinator | The same for each event that starts at or after `from` and before `until`, both optional |
| `GET /healthz` | anyone | Says `ok` once the server is ready |

Approving, declining, withdrawing, removing an event, and replacing or revoking a token take no body,
and answer 400 to any but an empty one or `{}`. There's no partial approval. Every route but the
health check answers 400 to a query parameter that it doesn't take, even one with an empty value.

An event's name, a person's name or a request's reason gets 400 if it holds a control character:
U+0000 to U+001F or U+007F to U+009F, which include tabs and line breaks. One that an earlier version
saved still shows as it is.

Times are RFC 3339, so they need a `Z` or an offset. They're shown in UTC, where an event has to start
before the year 10000.

Events are listed by start time, and requests oldest first. A list takes `limit` (1 to 200, or 50 if
it's left out) and `cursor`, which is the previous page's `next`. A page of totals with thousands of
late changes ends short of its limit, so go on until `next` is null. A cursor that isn't recognized
gets the first page. An event whose start moves while you're paging may be listed twice, or not at all.

A write that repeats its caller's `Idempotency-Key` header within a day isn't done again. It gets the
first response, or 409 `already_done` if that had a token in it. Another request under the same key
gets 409 `key_reused`. A write that was refused doesn't use up its key.

A refusal is `{"error": CODE, "message": …}`, and changes nothing:

| Status | When |
|-|-|
| 400 | The input is malformed, as with an unknown diet, an unknown query parameter or times that are out of order. This comes after 401, and before 403 and 404 |
| 401, 403 | The token is missing or unknown, or `wrong_role` |
| 404 | There's no such event, request or person, or it's hidden from this host |
| 409 | `count_closed`, `diets_closed`, `cutoff_passed`, `already_started` for a postponement, or `guaranteed` for a removal. For late requests, `not_late`, `does_not_fit`, `too_many_requests` or `not_pending` |
| 422 | `meals_mismatch`, `cutoff_in_past`, `start_in_past`, `too_far_ahead` or `unknown_host` |

## Postponing

While the server above is running, cora can put the gala off from May 15 to May 29:

    call $CORA POST /events/$EVENT/postpone '{"days": 14}' | jq .schedule.starts_at
    # "2040-05-29T18:00:00.000Z"

This moves the start that many days later, along with each cutoff that's still ahead, and answers with
the event. `days` is a whole number from 1 to 365. An event may be postponed again, from its times as
they then stand, and at any stage. A start that would fall after the year 9999 gets `too_far_ahead`.

From the moment of its start, postponing a banquet gets `already_started`. One that was called off on
the night can be given a future start by a new schedule, and may then be postponed again.

**A cutoff that has passed stays where it is.** So the guarantee stands, and a count or diets that
have closed still change only by a late request.

A day is exactly 24 hours, so the time of day stays the same in UTC. No time zone is kept, so the
local hour shifts across a change to or from summer time.

## Late requests

A request gives differences, and not new totals:

    {"count_change": 2, "meal_changes": {"standard": 1, "halal": 1}, "reason": "Two cousins"}

Each number is from -1,000,000 to 1,000,000, a diet that's left out is 0, and the reason has 1 to 200
characters. It gets the first of these refusals that applies:
- `meals_mismatch`, unless the meal changes add up to the count change.
- `not_late`, unless it changes something that's closed.
- `does_not_fit`, if it would take a diet below 0 or the count above 1,000,000. Pending requests
  aren't counted.
- `too_many_requests`, if the event has 100 for that part, of any status.

Otherwise it's `pending` until it's `approved`, `declined` or `withdrawn`, even after the banquet
starts. It's shown with its `id`, `event`, `part`, `status`, `asked_at`, `settled_at`, and the name
of any coordinator that it was `settled_by`. `GET /requests?status=pending` is the coordinators' queue.

Approval adds the differences to the guests or staff as they then stand. If they no longer fit, it
gets `does_not_fit` and the request stays pending. The totals' `late_changes` has the `at`, `part`,
`count_change` and `meal_changes` of each approved request, in order of approval.

## What's proved and what's tested

`stet prove --thorough` checks the proofs, and `stet test --thorough --scripts` runs the tests.

These rules are proved of every route and job, and are also checked on each change before it's saved
(src/rules.stet):
- The guarantee is the guest count at the first cutoff. It never changes afterward, and its event
  can't be removed.
- From the second cutoff on, the guest count changes only when a pending request for that event is
  approved. From the third, the same goes for every meal.
- An approval changes the guests or the staff plates by exactly what was asked, diet by diet, and
  leaves the other alone. It adds one entry to the end of the event's late changes, and nothing else
  adds or alters one.
- A request starts pending, and is for something that's closed. Only an event's host asks for its
  guests, and only coordinators for its staff.
- A request is never erased or reworded, and once it's settled it never changes. Only coordinators
  approve or decline one, and are recorded as having done so. Only the host who asked withdraws it.
- A cutoff is never set in the past, and one that has passed is never moved or reopened.
- An event is booked with no guests, and they change only by its host's revision or approved request.
  Only coordinators change staff plates, schedules and people, or book and remove events.
- An event keeps its name and its host. A person keeps their role, and is never deleted.
- No start is set in the past, and no time in a schedule after the year 9999.
- No event or person is given a name with a control character, and no request such a reason.

Those proofs say what's never saved, and not that a call is accepted. They have two limits:
- A host is whoever has that host's token. A coordinator can issue one, and so can act as any host.
- Time is the machine's clock. Setting it back reopens a cutoff that hadn't been saved yet, and puts a
  start that had gone by ahead again. If it jumps ahead, cutoffs pass early, and stay passed once it's
  put right.

These are proved of the functions that the routes call:
- In every event, the guests' meals add up to their count and the staff's to theirs. The kitchen's
  totals are those two added diet by diet, so they add up to guest seats plus staff plates.
- The billable count is the greater of the guarantee and the current guest count.
- The cutoffs block a revision only if it changes something that's closed.
- A late request that adds up, and is within the limit of 100, is allowed exactly when it changes
  something that's closed and it fits. Approving a pending one is allowed exactly when it still fits.
- Making a request changes no event, except to save the cutoffs that its own event has passed.
- A postponement that's accepted was a coordinator's, came before the saved start, and moves that by
  exactly the days asked. It changes no guests, no staff plates and no other event. One that's refused
  changes nothing.
- A postponement is allowed at any stage, unless the banquet has started or its start would fall after
  the year 9999. In the new schedule, each cutoff that's still ahead has moved as far as the start, and
  the others stay.
- An event is shown to its host and coordinators, its totals to the kitchen and coordinators, and a
  request to the host who made it and coordinators. Nobody else is shown them, alone or in a list.
- What's shown, alone or in a list, matches what's saved in every field but a request's `settled_by`.
  A listed request has the status and the event that were asked for.
- Reading one event, its totals or one request gives away none of these, even by a refusal
  (src/privacy.stet):
  - To the kitchen, an event's host or guarantee, a request's reason, or who asked. But the kitchen
    sees the event's name and guest count, so **a cook who looks at the first cutoff can work out the
    guarantee.**
  - To a host, that another host's event or anyone else's request exists. They do see the staff
    plates that a coordinator's request added.
- Passing a cutoff and revoking a token ask for the space that the store keeps for a full disk. That
  they get it was only tried by hand.

Those proofs are about each function, and not the whole route. Signing in, reading the input and
writing the JSON are outside them, and they say nothing of a call that panics, or of how long a reply
takes. All the proofs trust the server library's store.

The following is only tested:
- A token signs in the caller that it belongs to, and ends when it's revoked or replaced. Only
  coordinators list people.
- Each route calls those functions with the values that were sent, and saves what they return, such
  as a revision's meals or a postponement's new cutoffs.
- A write that's allowed is accepted, and is answered with what it saved. Each reply has the right
  status and JSON, and refusals come in the right order.
- Each part of an event takes no more than 100 requests, and `settled_by` has the right name.
- A list leaves nothing out while its events stay put, and has the right order, dates and pages.
- Lists, cursors and writes give away none of the secrets above.
- A write's body or a query parameter that the route doesn't take is refused, and changes nothing
  (src/inputs.tests).
- Cutoffs show up on time in reads.
- A repeated `Idempotency-Key` isn't done again.
- Acknowledged changes survive crashes, power failures and races.
- Data from before late requests opens, and so does data whose names and reasons hold control
  characters (src/upgrade.tests).

src/model.tests compares the server with a model of the spec, over several events, their late
requests and postponements, every kind of caller and all six diets.
