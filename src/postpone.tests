// Postponing a banquet.
import tasks
import server/scenarios { anonymous, day, set_disk_fault, wait, kill, start }
import ./venue {
  may_schedule, book_and_fill, meals_to_come, starting, dates, with_key, add_person, book,
  coordinator, cutoffs, late, pages, postpone, refusal, revision, with_server,
}

with scenarios

fn shown_schedule(event: Str) -> Text { coordinator().get(event).json_at("schedule") }

test "a postponement moves an open event's four times, and changes nothing else" {
  with_server(() => {
    (ann, bo, cora) = (add_person("ann", "host"), add_person("bo", "host"), coordinator())
    (event, other) = (book_and_fill(ann, may_schedule), book(bo, "Supper", may_schedule))
    later = dates(2040, "05-15", "05-22", "05-26", "05-29")
    expected = cora.get(event).body.replace(may_schedule, later)
    other_before = cora.get(other).body

    reply = postpone(cora, event, 14)
    expect reply.status() == 200 and reply.json_at("schedule") == later
    expect reply.body == expected and ann.client.get(event).body == expected
    expect cora.get(other).body == other_before
  })
}

test "the totals and the lists follow a postponed event to its new date" {
  with_server(() => {
    (bo, kit) = (add_person("bo", "host"), add_person("kit", "kitchen").client)
    event = book_and_fill(add_person("ann", "host"), may_schedule)
    _ = book(bo, "Supper", dates(2040, "05-01", "05-08", "05-12", "05-20"))
    expect postpone(coordinator(), event, 14).status() == 200

    sheet = kit.get("{event}/totals")
    expect sheet.int_at("total_meals") == 108
    expect sheet.text_at("diets_close_at") == "2040-05-26T12:00:00.000Z"
    expect sheet.text_at("starts_at") == "2040-05-29T18:00:00.000Z"

    expect pages(kit, "totals", "from=2040-05-15T00:00:00Z&until=2040-05-16T00:00:00Z") == [[]]
    expect pages(kit, "totals", "from=2040-05-29T00:00:00Z&until=2040-05-30T00:00:00Z")
      == [["Gala"]]
    expect pages(coordinator(), "events") == [["Supper", "Gala"]]
  })
}

test "a postponement needs a coordinator, an event, and a whole number of days from 1 to 365" {
  with_server(() => {
    (ann, kit, cora) = (add_person("ann", "host"), add_person("kit", "kitchen"), coordinator())
    event = book_and_fill(ann)
    before = cora.get(event).body
    for days in ["0", "-1", "366", "1.5", `"7"`, "null"] {
      expect cora.post("{event}/postpone", "\{\"days\":{days}}").status() == 400
    }

    expect cora.post("{event}/postpone", `{}`).status() == 400
    for client in [ann.client, kit.client] {
      expect refusal(postpone(client, event, 7)) == "403 wrong_role"
    }

    expect postpone(cora, "/events/nothing", 7).status() == 404
    expect cora.get(event).body == before
  })
}

test "postponements add up, except for a repeat under the same key, and outlast a kill" {
  with_server(() => {
    event = book(add_person("ann", "host"), "Gala", may_schedule)
    keyed = with_key(coordinator(), "storm")
    (first, second) = (postpone(keyed, event, 1), postpone(keyed, event, 1))
    expect first.status() == 200 and second.status() == 200 and second.body == first.body
    expect refusal(postpone(keyed, event, 2)) == "409 key_reused"
    expect shown_schedule(event) == dates(2040, "05-02", "05-09", "05-13", "05-16")

    expect postpone(coordinator(), event, 1).status() == 200
    expect shown_schedule(event) == dates(2040, "05-03", "05-10", "05-14", "05-17")

    expect postpone(coordinator(), event, 365).status() == 200
    kill()
    start([])
    expect shown_schedule(event) == dates(2041, "05-03", "05-10", "05-14", "05-17")
  })
}

test "a schedule that was read before a postponement undoes it, whatever If-Match says" {
  with_server(() => {
    event = book(add_person("ann", "host"), "Gala", may_schedule)
    expect postpone(coordinator(), event, 14).status() == 200

    dan = coordinator("dan").with_header("if-match", `"old"`)
    expect dan.put("{event}/schedule", may_schedule).status() == 200
    expect shown_schedule(event) == may_schedule
  })
}

test "postponed cutoffs pass at their new times" {
  with_server(() => {
    ann = add_person("ann", "host")
    event = book(ann)
    _ = ann.client.put("{event}/guests", revision(100))
    _ = postpone(coordinator(), event, 5)

    wait(15 * day)
    expect ann.client.put("{event}/guests", revision(80)).text_at("stage") == "open"
    wait(day)
    expect ann.client.get(event).int_at("guarantee") == 80
  })
}

test "a late postponement keeps the guarantee and the requests, and reopens nothing" {
  with_server(() => {
    (ann, cora) = (add_person("ann", "host"), coordinator())
    event = book(ann)
    _ = ann.client.put("{event}/guests", revision(100))

    wait(11 * day)
    expect postpone(cora, event, 5).json_at("schedule") == cutoffs(10, 25, 35, starts: 45)
    wait(10 * day)
    expect ann.client.put("{event}/guests", revision(80)).int_at("billable_guests") == 100

    wait(5 * day)
    expect postpone(cora, event, 5).json_at("schedule") == cutoffs(10, 25, 40, starts: 50)
    expect refusal(ann.client.put("{event}/guests", revision(70))) == "409 count_closed"
    _ = cora.post("{venue.ask(ann.client, event, "guests", late(1))}/approve", "")
    pending = venue.ask(ann.client, event, "guests", late(2))

    // By now the banquet is about to start.
    wait(24 * day)
    expect postpone(cora, event, 60).json_at("schedule") == cutoffs(10, 25, 40, starts: 110)
    expect refusal(ann.client.put("{event}/guests", revision(80, 1))) == "409 diets_closed"
    expect cora.post("{pending}/approve", "").status() == 200

    sheet = cora.get("{event}/totals")
    expect sheet.int_at("total_meals") == 83 and sheet.int_at("late_changes.size") == 2
    expect ann.client.get(event).int_at("guarantee") == 100
  })
}

test "a banquet that has started isn't postponed, but still takes its own schedule and a walk-in" {
  with_server(() => {
    (ann, kit, cora) = (add_person("ann", "host"), add_person("kit", "kitchen"), coordinator())
    lunch = book_and_fill(ann)
    _ = book(ann, "Supper", cutoffs(50, 60, 70, starts: 80))
    wait(41 * day)

    expect refusal(postpone(cora, lunch, 14)) == "409 already_started"
    expect meals_to_come(kit.client) == [["0"]]
    expect refusal(postpone(ann.client, lunch, 14)) == "403 wrong_role"
    expect cora.put("{lunch}/schedule", cutoffs(10, 20, 30)).status() == 200

    walk_in = venue.ask(ann.client, lunch, "guests", late(1))
    expect cora.post("{walk_in}/approve", "").status() == 200
  })
}

test "a banquet that was called off can be given a new start, and then be postponed" {
  with_server(() => {
    event = book_and_fill(add_person("ann", "host"))
    wait(41 * day)
    next_week = Clock.now() + 7 * day
    expect coordinator().put("{event}/schedule", starting(next_week)).status() == 200

    reply = postpone(coordinator(), event, 1)
    expect reply.status() == 200 and reply.json_at("schedule") == starting(next_week + day)
    expect reply.text_at("stage") == "diets_closed" and reply.int_at("guarantee") == 100
  })
}

test "a banquet that has started is refused after the usual checks, and without using up the key" {
  with_server(() => {
    event = book(add_person("ann", "host"))
    wait(41 * day)
    keyed = with_key(coordinator(), "storm")
    expect postpone(anonymous(), event, 7).status() == 401
    expect postpone(keyed, event, 0).status() == 400
    expect refusal(postpone(keyed, event, 7)) == "409 already_started"
    expect shown_schedule(event) == cutoffs(10, 20, 30)

    expect coordinator().put("{event}/schedule", cutoffs(10, 20, 30, starts: 50)).status() == 200
    expect postpone(keyed, event, 7).json_at("schedule") == cutoffs(10, 20, 30, starts: 57)
  })
}

test "a postponement past the year 9999 moves nothing, and a shorter one still works" {
  with_server(() => {
    booked = dates(9999, "12-01", "12-02", "12-03", "12-30")
    event = book(add_person("ann", "host"), "Finale", booked)
    expect refusal(postpone(coordinator(), event, 2)) == "422 too_far_ahead"
    expect shown_schedule(event) == booked

    reply = postpone(coordinator(), event, 1)
    expect reply.status() == 200
    expect reply.json_at("schedule") == dates(9999, "12-02", "12-03", "12-04", "12-31")
  })
}

fn schedule_in_9999(starts: Str) -> Text {
  noons = ["01", "02", "03"].map(date => "9999-12-{date}T12:00:00Z")
  venue.schedule_of(noons[0], noons[1], noons[2], "9999-{starts}")
}

test "a postponement may reach the last moment of the year 9999, but not the next" {
  with_server(() => {
    ann = add_person("ann", "host")
    last = book(ann, "Last", schedule_in_9999("12-30T23:59:59.999999Z"))
    next = book(ann, "Next", schedule_in_9999("12-31T00:00:00Z"))
    moved = postpone(coordinator(), last, 1)
    expect moved.text_at("schedule.starts_at") == "9999-12-31T23:59:59.999999Z"
    expect refusal(postpone(coordinator(), next, 1)) == "422 too_far_ahead"
  })
}

test "postponements that arrive together add up, and lose no revision" {
  with_server(() => {
    ann = add_person("ann", "host")
    event = book(ann)
    replies = simulate(only: [], () => tasks.map_index(3, i => match i {
      0 => postpone(coordinator("cora"), event, 1)
      1 => postpone(coordinator("dan"), event, 2)
      else => ann.client.put("{event}/guests", revision(100))
    }))

    expect replies.all(reply => reply.status() == 200)
    saved = ann.client.get(event)
    expect saved.json_at("schedule") == cutoffs(13, 23, 33, starts: 43)
    expect saved.int_at("guests.count") == 100
  })
}

test "a postponement on a full disk moves nothing" {
  with_server(() => {
    event = book(add_person("ann", "host"))
    set_disk_fault(:full)
    expect postpone(coordinator(), event, 7).status() == 507
    expect shown_schedule(event) == cutoffs(10, 20, 30)
  })
}
