import tasks
import server/scenarios { TestClient, day, kill, move_clock, start, wait }
import ./venue { Member, add_person, ask, coordinator, late, refusal, revision, with_server }

with scenarios

// Books an event with 100 guests, of whom 10 are vegan, and 8 staff plates.
fn gala(host: Member) -> Text {
  event = venue.book(host)
  expect host.client.put("{event}/guests", revision(90, 10)).status() == 200
  expect coordinator().put("{event}/staff", revision(8)).status() == 200
  event
}

test "a request is recorded as pending, and changes nothing else" {
  with_server(() => {
    ann = add_person("ann", "host")
    event = gala(ann)
    wait(31 * day)
    before = (ann.client.get(event).body, coordinator().get("{event}/totals").body)

    for (client, part) in [(ann.client, "guests"), (coordinator(), "staff")] {
      asked = client.post("{event}/{part}/requests", late(-1, 3))
      expect asked.status() == 201 and "/events/{asked.text_at("event")}" == event
      expect asked.text_at("part") == part and asked.int_at("count_change") == 2
      expect asked.json_at("meal_changes")
        == `{"standard":-1,"vegetarian":0,"vegan":3,"gluten_free":0,"halal":0,"kosher":0}`
      expect asked.text_at("reason") == "Two cousins" and asked.text_at("status") == "pending"
      expect asked.is_time_near("asked_at", 0s)
      expect asked.json_at("settled_at") == "null" and asked.json_at("settled_by") == "null"
      expect client.get("/requests/{asked.text_at("id")}").body == asked.body
    }

    expect (ann.client.get(event).body, coordinator().get("{event}/totals").body) == before
  })
}

test "a request gets the first refusal that applies" {
  with_server(() => {
    (ann, bo) = (add_person("ann", "host"), add_person("bo", "host"))
    event = gala(ann)
    path = "{event}/guests/requests"
    mismatch = `{"count_change":2,"meal_changes":{"vegan":-11},"reason":"Cousins"}`
    expect bo.client.post(path, mismatch).status() == 404
    expect refusal(ann.client.post(path, mismatch)) == "422 meals_mismatch"
    expect refusal(ann.client.post(path, late(0, -11))) == "409 not_late"

    wait(31 * day)
    for _ in 0..100 { _ = ask(ann.client, event, "guests", late(0, -10)) }
    expect refusal(ann.client.post(path, mismatch)) == "422 meals_mismatch"
    expect refusal(ann.client.post(path, late(0))) == "409 not_late"
    expect refusal(ann.client.post(path, late(0, -11))) == "409 does_not_fit"
    expect refusal(ann.client.post(path, late(999_901))) == "409 does_not_fit"
    expect refusal(ann.client.post(path, late(999_900))) == "409 too_many_requests"
  })
}

test "a malformed request gets 400" {
  with_server(() => {
    ann = add_person("ann", "host")
    event = gala(ann)
    wait(31 * day)
    for body in [
      late(1_000_001, -1),
      late(1, -1_000_001),
      late(1_000_000, 1),
      late(-1_000_000, -1),
      late(1, reason: ""),
      late(1, reason: " "),
      late(1, reason: "x".repeat(201)),
      `{"count_change":1,"meal_changes":{"standard":1}}`,
      `{"count_change":0,"reason":"Cousins"}`,
      `{"meal_changes":{"standard":-1,"vegan":1},"reason":"Cousins"}`,
      `{"count_change":1,"meal_changes":{"paleo":1},"reason":"Cousins"}`,
      `{"count_change":1,"meal_changes":{"vegan":1},"reason":"Cousins","status":"approved"}`,
    ] {
      expect ann.client.post("{event}/guests/requests", body).status() == 400
      expect coordinator().post("{event}/staff/requests", body).status() == 400
    }
  })
}

test "a request saves its cutoff, so setting the clock back doesn't reopen the event" {
  with_server(() => {
    ann = add_person("ann", "host")
    event = gala(ann)

    // No time passes, so the job that saves cutoffs doesn't run.
    move_clock(21 * day)
    expect ann.client.get(event).text_at("stage") == "open"
    _ = ask(ann.client, event, "guests", late(2))
    move_clock(-21 * day)

    expect ann.client.get(event).int_at("guarantee") == 100
    expect refusal(coordinator().delete(event)) == "409 guaranteed"
  })
}

test "a request is declined or withdrawn once, and that changes nothing else" {
  with_server(() => {
    ann = add_person("ann", "host")
    event = gala(ann)
    wait(21 * day)
    before = ann.client.get(event).body

    for (client, verb, status, by) in [
      (coordinator("dan"), "decline", "declined", `"dan"`),
      (ann.client, "withdraw", "withdrawn", "null"),
    ] {
      path = ask(ann.client, event, "guests", late(2))
      wait(1h)
      settled = client.post("{path}/{verb}", "")
      expect settled.status() == 200 and settled.text_at("status") == status
      expect settled.json_at("settled_by") == by
      expect settled.is_time_near("settled_at", 0s) and settled.is_time_near("asked_at", -1h)

      expect refusal(coordinator().post("{path}/approve", "")) == "409 not_pending"
      expect refusal(coordinator().post("{path}/decline", "")) == "409 not_pending"
      expect refusal(ann.client.post("{path}/withdraw", "")) == "409 not_pending"
      expect ann.client.get(path).body == settled.body
    }

    expect ann.client.get(event).body == before
  })
}

test "an approval changes its own part once, and the bill but not the guarantee" {
  with_server(() => {
    ann = add_person("ann", "host")
    event = gala(ann)
    wait(41 * day)
    for (client, part, body, expected) in [
      (ann.client, "guests", late(1, 2), (103, 12, 8, 103)),
      (coordinator(), "staff", late(-3), (103, 12, 5, 103)),
      (ann.client, "guests", late(-91, -12), (0, 0, 5, 100)),
    ] {
      path = ask(client, event, part, body)
      approved = coordinator().post("{path}/approve", "")
      expect approved.text_at("status") == "approved" and approved.text_at("settled_by") == "cora"
      expect refusal(coordinator("dan").post("{path}/approve", "")) == "409 not_pending"
      expect refusal(coordinator("dan").post("{path}/decline", "")) == "409 not_pending"

      saved = ann.client.get(event)
      (guests, vegans) = (saved.int_at("guests.count"), saved.int_at("guests.meals.vegan"))
      expect (guests, vegans, saved.int_at("staff.count"), saved.int_at("billable_guests"))
        == expected
      expect saved.int_at("guarantee") == 100 and saved.text_at("stage") == "diets_closed"
    }
  })
}

test "a request that no longer fits stays pending, and can be approved once it fits again" {
  with_server(() => {
    ann = add_person("ann", "host")
    event = gala(ann)
    wait(21 * day)
    (fewer, most) = (
      ask(ann.client, event, "guests", late(0, -10)),
      ask(ann.client, event, "guests", late(999_900)),
    )
    one_more = ask(ann.client, event, "guests", late(1))
    expect coordinator().post("{one_more}/approve", "").status() == 200
    before = ann.client.put("{event}/guests", revision(92, 9)).body

    for path in [fewer, most] {
      expect refusal(coordinator().post("{path}/approve", "")) == "409 does_not_fit"
      expect ann.client.get(path).text_at("status") == "pending"
    }

    expect ann.client.get(event).body == before
    expect ann.client.put("{event}/guests", revision(91, 10)).status() == 200
    for path in [fewer, most] {
      expect coordinator().post("{path}/approve", "").status() == 200
    }

    expect ann.client.get(event).int_at("guests.count") == 999_991
  })
}

fn reasons(client: TestClient, query: Str) -> List<List<Text>> {
  venue.pages(client, "requests", "limit=2&{query}", field: "reason")
}

test "requests are listed oldest first, by asker, status and event" {
  with_server(() => {
    (ann, bo, cora) = (add_person("ann", "host"), add_person("bo", "host"), coordinator())
    (first, second, bos) = (gala(ann), gala(ann), gala(bo))
    wait(31 * day)
    paths = [
      (ann.client, second, "guests", "a"),
      (cora, first, "staff", "b"),
      (ann.client, first, "guests", "c"),
      (bo.client, bos, "guests", "d"),
      (ann.client, first, "guests", "e"),
      (ann.client, first, "guests", "f"),
      (cora, first, "staff", "g"),
    ].map(((client, event, part, reason)) => {
      move_clock(-1h)
      ask(client, event, part, late(1, reason: reason))
    })

    _ = cora.post("{paths[4]}/approve", "")
    _ = cora.post("{paths[1]}/approve", "")
    _ = cora.post("{paths[3]}/decline", "")
    _ = ann.client.post("{paths[0]}/withdraw", "")

    // A restart builds the indexes afresh.
    if each(false, true) {
      kill()
      start([])
    }

    on_first = "event={first.trim_prefix("/events/")}"
    expect reasons(cora, "") == [["a", "b"], ["c", "d"], ["e", "f"], ["g"]]
    expect reasons(cora, "status=pending") == [["c", "f"], ["g"]]
    expect reasons(cora, "status=approved") == [["b", "e"]]
    expect reasons(cora, "status=declined") == [["d"]]
    expect reasons(cora, "status=withdrawn") == [["a"]]
    expect reasons(cora, on_first) == [["b", "c"], ["e", "f"], ["g"]]
    expect reasons(cora, "status=approved&{on_first}") == [["b", "e"]]

    // A request that's hidden from a host doesn't give them another page.
    expect reasons(ann.client, "") == [["a", "c"], ["e", "f"]]
    expect reasons(ann.client, "status=pending") == [["c", "f"]]
    expect reasons(ann.client, on_first) == [["c", "e"], ["f"]]
    expect reasons(ann.client, "status=pending&{on_first}") == [["c", "f"]]
    expect reasons(bo.client, "") == [["d"]]
    expect reasons(bo.client, on_first) == [[]]

    expect cora.get("/requests").json_at("requests.4") == cora.get(paths[4]).body
    for unknown in ["nothing", "x".repeat(10_000)] {
      expect cora.get("/requests?event={unknown}").body == `{"requests":[],"next":null}`
    }

    for query in ["status=lost", "limit=0", "limit=201"] {
      expect cora.get("/requests?{query}").status() == 400
    }
  })
}

test "the queue carries on from a cursor whose request has been settled" {
  with_server(() => {
    ann = add_person("ann", "host")
    event = gala(ann)
    wait(21 * day)
    paths = List.filled_by(51, i => ask(ann.client, event, "guests", late(1, reason: "{i}")))
    page = coordinator().get("/requests?status=pending")
    expect page.int_at("requests.size") == 50
    expect coordinator().post("{paths[49]}/approve", "").status() == 200

    rest = coordinator().get("/requests?status=pending&cursor={page.text_at("next")}")
    expect rest.int_at("requests.size") == 1 and rest.text_at("requests.0.reason") == "50"
  })
}

test "of approvals that arrive together, each counts once, and only while it fits" {
  with_server(() => {
    ann = add_person("ann", "host")
    event = gala(ann)
    venue.close_now(event)
    paths = List.filled_by(2, _ => ask(ann.client, event, "guests", late(0, -6)))
    replies = simulate(only: [], () => tasks.map_index(4, i => {
      coordinator(if i < 2 { "cora" } else { "dan" }).post("{paths[i % 2]}/approve", "")
    }))

    refusals = replies.filter(reply => reply.status() != 200).map(reply => refusal(reply))
    expect refusals.sorted() == ["409 does_not_fit", "409 does_not_fit", "409 not_pending"]
    sheet = coordinator().get("{event}/totals")
    expect sheet.int_at("meals.vegan") == 4 and sheet.int_at("late_changes.size") == 1
  })
}

test "of an approval, a decline and a withdrawal that arrive together, just one counts" {
  with_server(() => {
    ann = add_person("ann", "host")
    event = venue.book(ann)
    move_clock(21 * day)
    path = ask(ann.client, event, "guests", late(2))
    replies = simulate(only: [], () => tasks.map_index(3, i => match i {
      0 => coordinator().post("{path}/approve", "")
      1 => coordinator("dan").post("{path}/decline", "")
      else => ann.client.post("{path}/withdraw", "")
    }))

    saved = ann.client.get(path).body
    expect replies.count(reply => reply.status() == 200) == 1
    expect replies.all(reply => reply.body == saved or refusal(reply) == "409 not_pending")
    expect ann.client.get(event).int_at("guests.count")
      == if replies[0].status() == 200 { 2 } else { 0 }
  })
}

test "a revision that races an approval doesn't undo it" {
  with_server(() => {
    ann = add_person("ann", "host")
    event = gala(ann)
    move_clock(21 * day)
    path = ask(ann.client, event, "guests", late(2))
    replies = simulate(only: [], () => tasks.map_index(2, i => {
      if i == 0 { return coordinator().post("{path}/approve", "") }
      ann.client.put("{event}/guests", revision(80, 20))
    }))

    is_revised = replies[1].status() == 200
    expect replies[0].status() == 200 and (is_revised or refusal(replies[1]) == "409 count_closed")
    saved = ann.client.get(event)
    expect saved.int_at("guests.count") == 102
    expect saved.int_at("guests.meals.vegan") == if is_revised { 20 } else { 10 }
  })
}

test "of requests that arrive together, only one takes the last place" {
  with_server(() => {
    event = gala(add_person("ann", "host"))
    venue.close_now(event)
    for _ in 0..99 { _ = ask(coordinator(), event, "staff", late(1)) }
    replies = simulate(only: [], () => {
      tasks.map(["cora", "dan"], name => coordinator(name).post("{event}/staff/requests", late(1)))
    })

    expect replies.map(reply => reply.status()).sorted() == [201, 409]
  })
}
