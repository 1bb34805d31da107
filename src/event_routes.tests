import server/scenarios { day, kill, move_clock, start, wait }
import ./venue {
  day_at, pages, starting, add_person, coordinator, cutoffs, refusal, revision, try_booking,
  with_server,
}

with scenarios

test "a new event is open, and has nobody in it" {
  with_server(() => {
    ann = add_person("ann", "host")
    event = ann.client.get(venue.book(ann))
    expect event.text_at("name") == "Gala" and event.text_at("host") == ann.id
    expect event.json_at("schedule") == cutoffs(10, 20, 30)
    expect event.text_at("stage") == "open" and event.json_at("guarantee") == "null"
    expect event.int_at("guests.count") == 0 and event.int_at("billable_guests") == 0
  })
}

test "a booking needs a host, and cutoffs that are in order and still ahead" {
  with_server(() => {
    (ann, kit) = (add_person("ann", "host"), add_person("kit", "kitchen"))
    for id in [kit.id[..], "nobody", "", "x".repeat(10_000)] {
      expect refusal(try_booking(id, cutoffs(10, 20, 30))) == "422 unknown_host"
    }

    for schedule in [
      cutoffs(20, 10, 30),
      cutoffs(10, 10, 30),
      cutoffs(10, 20, 20),
      cutoffs(10, 20, 41),
    ] {
      expect try_booking(ann.id, schedule).status() == 400
    }

    expect refusal(try_booking(ann.id, cutoffs(-1, 20, 30))) == "422 cutoff_in_past"
    expect coordinator().get("/events").int_at("events.size") == 0
  })
}

test "hosts see their own events and coordinators see all, by date" {
  with_server(() => {
    (ann, bo) = (add_person("ann", "host"), add_person("bo", "host"))
    gala = venue.book(ann, "Gala", starting(day_at(50)))
    _ = venue.book(bo, "Wedding", starting(day_at(45)))
    _ = venue.book(ann, "Supper", starting(day_at(40)))

    expect pages(ann.client, "events") == [["Supper", "Gala"]]
    expect pages(bo.client, "events") == [["Wedding"]]
    expect pages(coordinator(), "events") == [["Supper", "Wedding", "Gala"]]
    expect coordinator().get(gala).status() == 200
    expect bo.client.get(gala).status() == 404
    expect refusal(add_person("kit", "kitchen").client.get(gala)) == "403 wrong_role"
  })
}

test "a host revises their guests through each stage" {
  with_server(() => {
    ann = add_person("ann", "host")
    event = venue.book(ann)
    expect ann.client.put("{event}/guests", revision(100)).int_at("billable_guests") == 100
    expect coordinator().put("{event}/staff", revision(6, 2)).int_at("staff.count") == 8

    wait(11 * day)
    reduced = ann.client.put("{event}/guests", revision(80))
    expect reduced.text_at("stage") == "guaranteed" and reduced.int_at("guests.count") == 80
    expect reduced.int_at("guarantee") == 100 and reduced.int_at("billable_guests") == 100

    wait(10 * day)
    expect refusal(ann.client.put("{event}/guests", revision(81))) == "409 count_closed"
    expect ann.client.put("{event}/guests", revision(70, 10)).int_at("guests.meals.vegan") == 10
    expect coordinator().put("{event}/staff", revision(9)).int_at("staff.count") == 9

    wait(10 * day)
    expect refusal(ann.client.put("{event}/guests", revision(80))) == "409 diets_closed"
    expect refusal(coordinator().put("{event}/staff", revision(10))) == "409 diets_closed"
    expect ann.client.put("{event}/guests", revision(70, 10)).text_at("stage") == "diets_closed"
  })
}

test "a revision that's wrong in any part changes nothing" {
  with_server(() => {
    ann = add_person("ann", "host")
    event = venue.book(ann)
    before = ann.client.put("{event}/guests", revision(10)).body

    // The most that a Size holds, so that adding up the meals is tried at its limit.
    largest = 1 << 56

    for (client, path) in [(ann.client, "{event}/guests"), (coordinator(), "{event}/staff")] {
      for body in [
        `{"count":12,"meals":{"standard":10,"vegan":1}}`,
        `{"count":12,"meals":{"standard":10,"vegan":3}}`,
        "\{\"count\":0,\"meals\":\{\"halal\":{largest},\"kosher\":{largest}}}",
      ] {
        expect refusal(client.put(path, body)) == "422 meals_mismatch"
      }

      for body in [
        `{"count":12,"meals":{"standard":13,"vegan":-1}}`,
        `{"count":12,"meals":{"standard":12,"paleo":1}}`,
        `{"count":12,"meals":{"standard":12},"guarantee":1}`,
        `{"count":12}`,
        revision(1_000_001),
      ] {
        expect client.put(path, body).status() == 400
      }
    }

    expect ann.client.get(event).body == before
  })
}

test "guests are their host's to change, and staff plates a coordinator's" {
  with_server(() => {
    (ann, bo, kit) =
      (add_person("ann", "host"), add_person("bo", "host"), add_person("kit", "kitchen"))
    event = venue.book(ann)
    expect bo.client.put("{event}/guests", revision(1)).status() == 404
    for client in [coordinator(), kit.client] {
      expect refusal(client.put("{event}/guests", revision(1))) == "403 wrong_role"
    }

    for client in [ann.client, kit.client] {
      expect refusal(client.put("{event}/staff", revision(1))) == "403 wrong_role"
    }
  })
}

test "cutoffs pass by themselves, and setting the clock back doesn't undo them" {
  with_server(() => {
    ann = add_person("ann", "host")
    event = venue.book(ann)
    _ = ann.client.put("{event}/guests", revision(100))

    wait(11 * day)
    expect ann.client.get(event).int_at("guarantee") == 100
    move_clock(-10 * day)
    expect ann.client.put("{event}/guests", revision(50)).int_at("billable_guests") == 100

    wait(20 * day)
    expect ann.client.get(event).text_at("stage") == "count_closed"
    move_clock(-20 * day)
    expect refusal(ann.client.put("{event}/guests", revision(60))) == "409 count_closed"
  })
}

test "cutoffs that pass while the server is down take effect when it starts" {
  with_server(() => {
    ann = add_person("ann", "host")
    event = venue.book(ann)
    _ = ann.client.put("{event}/guests", revision(100))
    kill()
    wait(31 * day)
    start([])

    expect refusal(ann.client.put("{event}/guests", revision(50))) == "409 count_closed"
    wait(2s)
    closed = ann.client.get(event)
    expect closed.text_at("stage") == "diets_closed" and closed.int_at("guarantee") == 100
  })
}

test "a coordinator moves the cutoffs that are still ahead" {
  with_server(() => {
    ann = add_person("ann", "host")
    event = venue.book(ann)
    _ = ann.client.put("{event}/guests", revision(100))
    path = "{event}/schedule"
    expect refusal(ann.client.put(path, cutoffs(15, 20, 30))) == "403 wrong_role"
    expect refusal(coordinator().put(path, cutoffs(-1, 20, 30))) == "422 cutoff_in_past"
    expect coordinator().put(path, cutoffs(2, 20, 30)).status() == 200

    wait(3 * day)
    expect ann.client.get(event).int_at("guarantee") == 100
    expect refusal(coordinator().put(path, cutoffs(10, 20, 30))) == "409 cutoff_passed"

    // These days fall in the year 9966.
    distant = cutoffs(2, 2_900_000, 2_900_001, starts: 2_900_001)
    expect coordinator().put(path, distant).json_at("schedule") == distant
    wait(30 * day)
    expect ann.client.put("{event}/guests", revision(90)).int_at("billable_guests") == 100
  })
}

test "an event can be removed until it has a guarantee" {
  with_server(() => {
    ann = add_person("ann", "host")
    (mistake, kept) = (venue.book(ann), venue.book(ann))
    expect refusal(ann.client.delete(mistake)) == "403 wrong_role"
    expect coordinator().delete(mistake).status() == 204
    expect ann.client.get(mistake).status() == 404

    wait(11 * day)
    expect refusal(coordinator().delete(kept)) == "409 guaranteed"
  })
}

test "a refused revision, postponement or removal says why" {
  with_server(() => {
    ann = add_person("ann", "host")
    event = venue.book(ann)
    path = "{event}/guests"
    _ = ann.client.put(path, revision(100))
    wait(41 * day)

    for (reply, message) in [
      (
        ann.client.put(path, `{"count":100,"meals":{"standard":99}}`),
        "the meals add up to 99, but the count is 100",
      ),
      (ann.client.put(path, revision(99)), "the guest count is closed"),
      (ann.client.put(path, revision(0, 100)), "meals are closed"),
      (venue.postpone(coordinator(), event, 1), "a banquet that has started can't be postponed"),
      (coordinator().delete(event), "an event with a guarantee can't be removed"),
    ] {
      expect reply.text_at("message") == message
    }
  })
}
