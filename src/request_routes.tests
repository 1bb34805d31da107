// Making late requests, and reading them. settling.tests has what becomes of them.
import tasks
import server/scenarios { TestClient, day, kill, move_clock, start, wait }
import ./venue { add_person, ask, book_and_fill, coordinator, late, refusal, with_server }

with scenarios

test "a request is recorded as pending, and changes nothing else" {
  with_server(() => {
    ann = add_person("ann", "host")
    event = book_and_fill(ann)
    wait(31 * day)
    before = (ann.client.get(event).body, coordinator().get("{event}/totals").body)

    for (client, part) in [(ann.client, "guests"), (coordinator(), "staff")] {
      asked = client.post("{event}/{part}/requests", late(-1, 3))
      expect asked.status() == 201 and "/events/{asked.text_at("event")}" == event
      expect asked.text_at("part") == part and asked.int_at("count_change") == 2
      expect asked.json_at("meal_changes")
        == `{"standard":-1,"vegetarian":0,"vegan":3,"gluten_free":0,"halal":0,"kosher":0}`
      expect asked.text_at("reason") == "Two cousins" and asked.text_at("status") == "pending"
      expect asked.is_time_near("asked_at", 0s)
      expect asked.json_at("settled_at") == "null" and asked.json_at("settled_by") == "null"
      expect client.get("/requests/{asked.text_at("id")}").body == asked.body
    }

    expect (ann.client.get(event).body, coordinator().get("{event}/totals").body) == before
  })
}

test "while only the count is closed, a request for diets or for staff isn't late" {
  with_server(() => {
    ann = add_person("ann", "host")
    event = book_and_fill(ann)
    wait(21 * day)
    mismatch = `{"count_change":2,"meal_changes":{"standard":1},"reason":"Cousins"}`
    expect refusal(ann.client.post("{event}/guests/requests", mismatch)) == "422 meals_mismatch"
    expect refusal(ann.client.post("{event}/guests/requests", late(-1, 1))) == "409 not_late"
    expect refusal(coordinator().post("{event}/staff/requests", late(1))) == "409 not_late"
  })
}

test "a request gets the first refusal that applies" {
  with_server(() => {
    (ann, bo) = (add_person("ann", "host"), add_person("bo", "host"))
    event = book_and_fill(ann)
    path = "{event}/guests/requests"
    mismatch = `{"count_change":2,"meal_changes":{"vegan":-11},"reason":"Cousins"}`
    expect bo.client.post(path, mismatch).status() == 404
    expect refusal(ann.client.post(path, mismatch)) == "422 meals_mismatch"
    expect refusal(ann.client.post(path, late(0, -11))) == "409 not_late"

    wait(31 * day)
    for _ in 0..100 { _ = ask(ann.client, event, "guests", late(0, -10)) }
    expect refusal(ann.client.post(path, mismatch)) == "422 meals_mismatch"
    expect refusal(ann.client.post(path, late(0))) == "409 not_late"
    expect refusal(ann.client.post(path, late(0, -11))) == "409 does_not_fit"
    expect refusal(ann.client.post(path, late(999_901))) == "409 does_not_fit"
    expect refusal(ann.client.post(path, late(999_900))) == "409 too_many_requests"
  })
}

test "a refused request says why" {
  with_server(() => {
    ann = add_person("ann", "host")
    event = venue.book(ann)
    _ = ann.client.put("{event}/guests", venue.revision(100))
    wait(41 * day)

    for (body, message) in [
      (
        copy `{"count_change":2,"meal_changes":{"standard":1},"reason":"Cousins"}`,
        "the meal changes add up to 1, but the count change is 2",
      ),
      (late(0), "that changes nothing that's closed"),
      (late(-101), "that would take a diet below 0, or the count above 1,000,000"),
    ] {
      expect ann.client.post("{event}/guests/requests", body).text_at("message") == message
    }
  })
}

test "a malformed request gets 400" {
  with_server(() => {
    ann = add_person("ann", "host")
    event = book_and_fill(ann)
    wait(31 * day)
    for body in [
      late(1_000_001, -1),
      late(1, -1_000_001),
      late(1_000_000, 1),
      late(-1_000_000, -1),
      late(1, reason: ""),
      late(1, reason: " "),
      late(1, reason: "x".repeat(201)),
      `{"count_change":1,"meal_changes":{"standard":1}}`,
      `{"count_change":0,"reason":"Cousins"}`,
      `{"meal_changes":{"standard":-1,"vegan":1},"reason":"Cousins"}`,
      `{"count_change":1,"meal_changes":{"paleo":1},"reason":"Cousins"}`,
      `{"count_change":1,"meal_changes":{"vegan":1},"reason":"Cousins","status":"approved"}`,
    ] {
      expect ann.client.post("{event}/guests/requests", body).status() == 400
      expect coordinator().post("{event}/staff/requests", body).status() == 400
    }
  })
}

test "a request saves its cutoff, so setting the clock back doesn't reopen the event" {
  with_server(() => {
    ann = add_person("ann", "host")
    event = book_and_fill(ann)

    // No time passes, so the job that saves cutoffs doesn't run.
    move_clock(21 * day)
    expect ann.client.get(event).text_at("stage") == "open"
    _ = ask(ann.client, event, "guests", late(2))
    move_clock(-21 * day)

    expect ann.client.get(event).int_at("guarantee") == 100
    expect refusal(coordinator().delete(event)) == "409 guaranteed"
  })
}

test "a request is hidden from every host who didn't make it" {
  with_server(() => {
    (ann, bo, cora) = (add_person("ann", "host"), add_person("bo", "host").client, coordinator())
    event = book_and_fill(ann)
    wait(31 * day)
    (anns, coras) = (ask(ann.client, event, "guests", late(2)), ask(cora, event, "staff", late(1)))
    if each(false, true) {
      for path in [anns, coras] { expect cora.post("{path}/approve", "").status() == 200 }
    }

    for query in ["", "event={event.trim_prefix("/events/")}"] {
      listed = [cora, ann.client, bo].map(it => it.get("/requests?{query}").int_at("requests.size"))
      expect listed == [2, 1, 0]
    }

    expect refusal(bo.post("{event}/guests/requests", late(1))) == "404 not_found"
    for (client, hidden) in [(bo, anns), (ann.client, coras)] {
      expect client.get(hidden).status() == 404
      expect client.post("{hidden}/withdraw", "").status() == 404
    }
  })
}

test "each route for requests refuses the roles that it isn't for" {
  with_server(() => {
    (host, kit) = (add_person("ann", "host"), add_person("kit", "kitchen").client)
    (ann, cora, event) = (host.client, coordinator(), book_and_fill(host))
    wait(31 * day)
    (anns, coras) = (ask(ann, event, "guests", late(2)), ask(cora, event, "staff", late(1)))
    if each(false, true) {
      for path in [anns, coras] { expect cora.post("{path}/approve", "").status() == 200 }
    }

    for (clients, path, body) in [
      ([ann, kit], "{anns}/approve", ""),
      ([ann, kit], "{anns}/decline", ""),
      ([ann, kit], "{event}/staff/requests", late(1)),
      ([cora, kit], "{coras}/withdraw", ""),
      ([cora, kit], "{event}/guests/requests", late(1)),
    ] {
      for client in clients { expect refusal(client.post(path, body)) == "403 wrong_role" }
    }

    for path in ["/requests", anns, "/requests/nothing"] {
      expect refusal(kit.get(path)) == "403 wrong_role"
    }
  })
}

fn reasons(client: TestClient, query: Str) -> List<List<Text>> {
  venue.pages(client, "requests", "limit=2&{query}", field: "reason")
}

test "requests are listed oldest first, by asker, status and event" {
  with_server(() => {
    (ann, bo, cora) = (add_person("ann", "host"), add_person("bo", "host"), coordinator())
    (first, second, bos) = (book_and_fill(ann), book_and_fill(ann), book_and_fill(bo))
    wait(31 * day)
    paths = [
      (ann.client, second, "guests", "a"),
      (cora, first, "staff", "b"),
      (ann.client, first, "guests", "c"),
      (bo.client, bos, "guests", "d"),
      (ann.client, first, "guests", "e"),
      (ann.client, first, "guests", "f"),
      (cora, first, "staff", "g"),
    ].map(((client, event, part, reason)) => {
      move_clock(-1h)
      ask(client, event, part, late(1, reason: reason))
    })

    _ = cora.post("{paths[4]}/approve", "")
    _ = cora.post("{paths[1]}/approve", "")
    _ = cora.post("{paths[3]}/decline", "")
    _ = ann.client.post("{paths[0]}/withdraw", "")

    // A restart builds the indexes afresh.
    if each(false, true) {
      kill()
      start([])
    }

    on_first = "event={first.trim_prefix("/events/")}"
    expect reasons(cora, "") == [["a", "b"], ["c", "d"], ["e", "f"], ["g"]]
    expect reasons(cora, "status=pending") == [["c", "f"], ["g"]]
    expect reasons(cora, "status=approved") == [["b", "e"]]
    expect reasons(cora, "status=declined") == [["d"]]
    expect reasons(cora, "status=withdrawn") == [["a"]]
    expect reasons(cora, on_first) == [["b", "c"], ["e", "f"], ["g"]]
    expect reasons(cora, "status=approved&{on_first}") == [["b", "e"]]

    // A request that's hidden from a host doesn't give them another page.
    expect reasons(ann.client, "") == [["a", "c"], ["e", "f"]]
    expect reasons(ann.client, "status=pending") == [["c", "f"]]
    expect reasons(ann.client, on_first) == [["c", "e"], ["f"]]
    expect reasons(ann.client, "status=pending&{on_first}") == [["c", "f"]]
    expect reasons(bo.client, "") == [["d"]]
    expect reasons(bo.client, on_first) == [[]]

    expect cora.get("/requests").json_at("requests.4") == cora.get(paths[4]).body
    for unknown in ["nothing", "x".repeat(10_000)] {
      expect cora.get("/requests?event={unknown}").body == `{"requests":[],"next":null}`
    }

    for query in ["status=lost", "limit=0", "limit=201"] {
      expect cora.get("/requests?{query}").status() == 400
    }
  })
}

test "the queue carries on from a cursor whose request has been settled" {
  with_server(() => {
    ann = add_person("ann", "host")
    event = book_and_fill(ann)
    wait(21 * day)
    paths = List.filled_by(51, i => ask(ann.client, event, "guests", late(1, reason: "{i}")))
    page = coordinator().get("/requests?status=pending")
    expect page.int_at("requests.size") == 50
    expect coordinator().post("{paths[49]}/approve", "").status() == 200

    rest = coordinator().get("/requests?status=pending&cursor={page.text_at("next")}")
    expect rest.int_at("requests.size") == 1 and rest.text_at("requests.0.reason") == "50"
  })
}

test "the limit of 100 requests counts those that are settled, and each part by itself" {
  with_server(() => {
    (ann, cora) = (add_person("ann", "host"), coordinator())
    event = book_and_fill(ann)
    wait(31 * day)
    _ = ask(cora, event, "staff", late(1))
    settlings = [(cora, "approve"), (cora, "decline"), (ann.client, "withdraw")]
    for i in 0..100 {
      (client, verb) = settlings[i % 3]
      expect client.post("{ask(ann.client, event, "guests", late(1))}/{verb}", "").status() == 200
    }

    expect refusal(ann.client.post("{event}/guests/requests", late(1))) == "409 too_many_requests"
    _ = ask(cora, event, "staff", late(1))
  })
}

test "of requests that arrive together, only one takes the last place" {
  with_server(() => {
    event = book_and_fill(add_person("ann", "host"))
    venue.close_now(event)
    for _ in 0..99 { _ = ask(coordinator(), event, "staff", late(1)) }
    replies = simulate(only: [], () => {
      tasks.map(["cora", "dan"], name => coordinator(name).post("{event}/staff/requests", late(1)))
    })

    expect replies.map(reply => reply.status()).sorted() == [201, 409]
  })
}
