// The pages of every list, and the order of the lists of events.
import server/scenarios { kill, start }
import ./venue { starting, add_person, book, coordinator, cutoffs, day_at, pages, with_server }

with scenarios

test "each event is on one page, and a tie is listed in the order of booking" {
  with_server(() => {
    (ann, bo) = (add_person("ann", "host"), add_person("bo", "host"))
    for (host, name, starts) in [
      (ann, "e", 42),
      (bo, "f", 42),
      (ann, "b", 41),
      (bo, "c", 41),
      (ann, "d", 41),
      (ann, "a", 40),
    ] {
      _ = book(host, name, starting(day_at(starts)))
    }

    expect pages(ann.client, "events", "limit=2") == [["a", "b"], ["d", "e"]]
    expect pages(bo.client, "events", "limit=1") == [["c"], ["f"]]
    for list in ["events", "totals"] {
      expect pages(coordinator(), list, "limit=2") == [["a", "b"], ["c", "d"], ["e", "f"]]
      expect pages(coordinator(), list, "limit=5") == [["a", "b", "c", "d", "e"], ["f"]]
    }

    // Someone else's cursor doesn't lead into their events.
    for other in [ann.client, coordinator()] {
      page = bo.client.get("/events?cursor={other.get("/events?limit=1").text_at("next")}")
      expect page.status() == 200 and not page.contains(ann.id)
    }
  })
}

test "a page has 50 events, unless the caller asks for 1 to 200" {
  with_server(() => {
    ann = add_person("ann", "host")
    for _ in 0..51 { _ = book(ann) }

    for (client, list) in [
      (ann.client, "events"),
      (coordinator(), "events"),
      (coordinator(), "totals"),
    ] {
      expect pages(client, list).map(page => page.size) == [50, 1]
      expect pages(client, list, "limit=200").map(page => page.size) == [51]
      for limit in [0, 201] { expect client.get("/{list}?limit={limit}").status() == 400 }
    }
  })
}

test "a page has 50 people, unless the caller asks for 1 to 200" {
  with_server(() => {
    for i in 0..51 { _ = add_person("host {i}", "host") }

    (first, all) = (coordinator().get("/people"), coordinator().get("/people?limit=200"))
    expect first.int_at("people.size") == 50 and first.json_at("next") != "null"
    expect coordinator().get("/people?cursor=zzz").body == first.body
    expect all.int_at("people.size") == 51 and all.json_at("next") == "null"
  })
}

test "every list refuses a limit that's out of range, empty or given twice" {
  with_server(() => {
    for list in ["people", "events", "requests", "totals"] {
      for query in ["limit=0", "limit=201", "limit=", "limit=1&limit=2"] {
        reply = coordinator().get("/{list}?{query}")
        expect reply.status() == 400 and reply.text_at("field") == "limit"
      }
    }
  })
}

test "a cursor that isn't recognized gets the first page, and an empty range leaves nothing out" {
  with_server(() => {
    ann = add_person("ann", "host")
    for _ in 0..3 { _ = book(ann) }

    expect coordinator().get("/events?cursor=zzz").int_at("events.size") == 3
    expect coordinator().get("/totals?from=&until=&cursor=zzz").int_at("totals.size") == 3
  })
}

test "the lists follow an event whose start moves, and drop one that's removed" {
  with_server(() => {
    (ann, kit) = (add_person("ann", "host"), add_person("kit", "kitchen").client)
    (a, b) = (book(ann, "a", starting(day_at(40))), book(ann, "b", starting(day_at(41))))
    (_, d) = (book(ann, "c", starting(day_at(42))), book(ann, "d", starting(day_at(43))))
    expect coordinator().put("{a}/schedule", cutoffs(10, 20, 30, starts: 45)).status() == 200
    expect coordinator().put("{d}/schedule", cutoffs(10, 20, 30, starts: 35)).status() == 200
    expect coordinator().delete(b).status() == 204

    // A restart builds the indexes afresh.
    if each(false, true) {
      kill()
      start([])
    }

    for (client, list) in [(ann.client, "events"), (coordinator(), "events"), (kit, "totals")] {
      expect pages(client, list, "limit=2") == [["d", "c"], ["a"]]
    }

    expect pages(kit, "totals", "from={day_at(40)}&until={day_at(44)}") == [["c"]]
    expect pages(kit, "totals", "from={day_at(44)}") == [["a"]]
    expect pages(kit, "totals", "until={day_at(40)}") == [["d"]]
  })
}

test "a page carries on from a cursor whose event is gone" {
  with_server(() => {
    ann = add_person("ann", "host")
    (_, b) = (book(ann, "a", starting(day_at(40))), book(ann, "b", starting(day_at(41))))
    _ = book(ann, "c", starting(day_at(42)))
    cursor = ann.client.get("/events?limit=2").text_at("next")
    expect coordinator().delete(b).status() == 204

    rest = ann.client.get("/events?cursor={cursor}")
    expect rest.int_at("events.size") == 1 and rest.text_at("events.0.name") == "c"
  })
}
