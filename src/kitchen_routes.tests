import server/scenarios { day, move_clock, wait }
import ./venue {
  pages, starting, add_person, ask, book, coordinator, cutoffs, day_at, late, refusal, revision,
  with_server,
}

with scenarios

test "a late reduction shrinks what the kitchen cooks, but not the bill" {
  with_server(() => {
    (ann, kit) = (add_person("ann", "host"), add_person("kit", "kitchen").client)
    event = book(ann)
    _ = ann.client.put("{event}/guests", revision(90, 10))
    _ = coordinator().put("{event}/staff", revision(6, 2))
    expect kit.get("{event}/totals").int_at("total_meals") == 108

    wait(11 * day)
    expect ann.client.put("{event}/guests", revision(75, 5)).int_at("billable_guests") == 100
    sheet = kit.get("{event}/totals")
    expect sheet.int_at("guest_seats") == 80 and sheet.int_at("staff_plates") == 8
    expect sheet.int_at("total_meals") == 88
    expect sheet.json_at("meals")
      == `{"standard":81,"vegetarian":0,"vegan":7,"gluten_free":0,"halal":0,"kosher":0}`
    expect coordinator().get("{event}/totals").body == sheet.body
    expect kit.get("/events/nothing/totals").status() == 404

    for path in ["/totals", "{event}/totals"] {
      expect refusal(ann.client.get(path)) == "403 wrong_role"
    }
  })
}

test "the kitchen is told when to serve, and when the numbers are final" {
  with_server(() => {
    (ann, kit) = (add_person("ann", "host"), add_person("kit", "kitchen").client)
    event = book(ann)
    sheet = kit.get("{event}/totals")
    expect (sheet.text_at("diets_close_at"), sheet.text_at("starts_at"))
      == ("{day_at(30)}", "{day_at(40)}")

    expect coordinator().put("{event}/schedule", cutoffs(1, 2, 3, starts: 4)).status() == 200
    for days, stage in ["open", "guaranteed", "count_closed", "diets_closed"] {
      wait(day_at(days) - Clock.now() + 2s)
      moved = kit.get("{event}/totals")
      expect moved.text_at("stage") == stage
      expect (moved.text_at("diets_close_at"), moved.text_at("starts_at"))
        == ("{day_at(3)}", "{day_at(4)}")
      expect kit.get("/totals").json_at("totals.0") == moved.body
    }
  })
}

test "the kitchen lists the events in a range of dates" {
  with_server(() => {
    (ann, kit) = (add_person("ann", "host"), add_person("kit", "kitchen").client)
    for (name, starts) in [("c", 42), ("a", 40), ("b", 41), ("b", 41)] {
      _ = book(ann, name, starting(day_at(starts)))
    }

    expect pages(kit, "totals", "limit=1") == [["a"], ["b"], ["b"], ["c"]]
    expect pages(kit, "totals", "limit=1&from={day_at(41)}") == [["b"], ["b"], ["c"]]
    expect pages(kit, "totals", "limit=1&from={day_at(41)}&until={day_at(42)}") == [["b"], ["b"]]
    expect pages(kit, "totals", "limit=1&from={day_at(42)}&until={day_at(40)}") == [[]]
    expect kit.get("/totals?from=soon").status() == 400
  })
}

test "the kitchen is shown each approved change, in order of approval" {
  with_server(() => {
    (ann, kit) = (add_person("ann", "host"), add_person("kit", "kitchen").client)
    (event, other) = (book(ann), book(ann))
    _ = ann.client.put("{event}/guests", revision(10))
    wait(31 * day)

    guests = ask(ann.client, event, "guests", late(-1, 3))
    staff = ask(coordinator(), event, "staff", late(1))
    _ = coordinator().post("{ask(ann.client, event, "guests", late(5))}/decline", "")
    _ = ann.client.post("{ask(ann.client, event, "guests", late(6))}/withdraw", "")
    expect kit.get("{event}/totals").json_at("late_changes") == "[]"

    first = coordinator().post("{staff}/approve", "").json_at("settled_at")
    move_clock(-day)
    second = coordinator().post("{guests}/approve", "").json_at("settled_at")

    sheet = kit.get("{event}/totals")
    others = `"gluten_free":0,"halal":0,"kosher":0}}`
    expect sheet.int_at("late_changes.size") == 2 and sheet.int_at("total_meals") == 13
    expect sheet.json_at("late_changes.0")
      == "\{\"at\":{first},"
        + `"part":"staff","count_change":1,"meal_changes":{"standard":1,"vegetarian":0,"vegan":0,`
        + others
    expect sheet.json_at("late_changes.1")
      == "\{\"at\":{second},"
        + `"part":"guests","count_change":2,"meal_changes":{"standard":-1,"vegetarian":0,"vegan":3,`
        + others
    expect kit.get("/totals").json_at("totals.0") == sheet.body
    expect kit.get("{other}/totals").json_at("late_changes") == "[]"
  })
}
