// How an event's start is written, and when it may be: never in the past, nor after the year 9999.
import server/scenarios { day, wait }
import ./venue {
  may_schedule, pages, add_person, book_and_fill, coordinator, cutoffs, day_at, meals_to_come,
  refusal, schedule_of, starting, try_booking, with_key, with_server,
}

with scenarios

test "a start needs an offset, and is shown in UTC" {
  with_server(() => {
    (ann, cora) = (add_person("ann", "host"), coordinator())
    booked = try_booking(ann.id, starting("2040-05-15T20:00:00+02:00"))
    expect booked.status() == 201
    expect booked.text_at("schedule.starts_at") == "2040-05-15T18:00:00.000Z"
    expect pages(cora, "totals", "from=2040-05-15T20:00:00%2B02:00") == [["Gala"]]
    expect pages(cora, "totals", "until=2040-05-15T20:00:00%2B02:00") == [[]]

    refused = try_booking(ann.id, starting("2040-05-15T18:00:00"))
    expect refused.status() == 400 and refused.text_at("field") == "schedule.starts_at"
  })
}

test "a start can't be moved into the past, where its meals would leave the kitchen's list" {
  with_server(() => {
    (kit, cora) = (add_person("kit", "kitchen").client, coordinator())
    event = book_and_fill(add_person("ann", "host"), starting(day_at(36)))
    wait(35 * day)

    path = "{event}/schedule"
    expect refusal(cora.put(path, starting(day_at(30)))) == "422 start_in_past"
    expect cora.get(event).json_at("schedule") == starting(day_at(36))
    expect meals_to_come(kit) == [["108"]]

    backdated = schedule_of(day_at(10) - 1s, day_at(20), day_at(30), day_at(30))
    expect refusal(cora.put(path, backdated)) == "409 cutoff_passed"
    expect cora.put(path, starting(Clock.now() + 1h)).status() == 200
  })
}

test "a start in the past is refused after the usual checks, and without using up the key" {
  with_server(() => {
    ann = add_person("ann", "host")
    (path, gone_by) = ("{venue.book(ann)}/schedule", cutoffs(10, 20, 30, starts: 31))
    wait(35 * day)

    keyed = with_key(coordinator(), "sooner")
    expect refusal(ann.client.put(path, gone_by)) == "403 wrong_role"
    expect keyed.put("/events/nothing/schedule", gone_by).status() == 404
    expect refusal(keyed.put(path, gone_by)) == "422 start_in_past"
    expect keyed.put(path, cutoffs(10, 20, 30, starts: 36)).status() == 200
  })
}

test "an event can't start after the year 9999 in UTC, since RFC 3339 couldn't show it" {
  with_server(() => {
    ann = add_person("ann", "host")
    path = "{venue.book(ann)}/schedule"
    latest = starting("9999-12-31T23:59:59.999999Z")
    expect try_booking(ann.id, latest).json_at("schedule") == latest
    expect coordinator().put(path, latest).json_at("schedule") == latest
    before = coordinator().get("/totals").body

    for too_late in [
      "9999-12-31T23:59:59-05:00", "9999-12-31T23:59:60Z", "+020000-01-01T00:00:00Z",
    ] {
      for reply in [
        try_booking(ann.id, starting(too_late)),
        coordinator().put(path, starting(too_late)),
      ] {
        expect reply.status() == 422 and reply.text_at("error") == "too_far_ahead"
      }
    }

    expect coordinator().get("/totals").body == before
  })
}

test "a start after the year 9999 is refused after the role and the host, and ahead of the rest" {
  with_server(() => {
    ann = add_person("ann", "host")
    event = venue.book(ann, "Gala", may_schedule)
    wrong = schedule_of(
      "2020-05-01T12:00:00Z",
      "2040-05-08T12:00:00Z",
      "2040-05-12T12:00:00Z",
      "9999-12-31T23:59:59-05:00",
    )

    expect refusal(ann.client.put("{event}/schedule", wrong)) == "403 wrong_role"
    expect refusal(try_booking("nobody", wrong)) == "422 unknown_host"
    expect refusal(try_booking(ann.id, wrong)) == "422 too_far_ahead"
    expect refusal(coordinator().put("/events/nothing/schedule", wrong)) == "422 too_far_ahead"
  })
}
