// Approving, declining and withdrawing late requests.
import tasks
import server/scenarios { TestClient, as_user, day, kill, move_clock, start, wait }
import ./venue { add_person, ask, book_and_fill, coordinator, late, refusal, revision, with_server }

with scenarios

test "a request is declined or withdrawn once, and that changes nothing else" {
  with_server(() => {
    ann = add_person("ann", "host")
    event = book_and_fill(ann)
    wait(21 * day)
    before = ann.client.get(event).body

    for (client, verb, status, by) in [
      (coordinator("dan"), "decline", "declined", `"dan"`),
      (ann.client, "withdraw", "withdrawn", "null"),
    ] {
      path = ask(ann.client, event, "guests", late(2))
      wait(1h)
      settled = client.post("{path}/{verb}", "")
      expect settled.status() == 200 and settled.text_at("status") == status
      expect settled.json_at("settled_by") == by
      expect settled.is_time_near("settled_at", 0s) and settled.is_time_near("asked_at", -1h)

      expect refusal(coordinator().post("{path}/approve", "")) == "409 not_pending"
      expect refusal(coordinator().post("{path}/decline", "")) == "409 not_pending"
      expect refusal(ann.client.post("{path}/withdraw", "")) == "409 not_pending"
      expect ann.client.get(path).body == settled.body
    }

    expect ann.client.get(event).body == before
  })
}

test "an approval changes its own part once, and the bill but not the guarantee" {
  with_server(() => {
    ann = add_person("ann", "host")
    event = book_and_fill(ann)
    wait(41 * day)
    for (client, part, body, expected) in [
      (ann.client, "guests", late(1, 2), (103, 12, 8, 103)),
      (coordinator(), "staff", late(-3), (103, 12, 5, 103)),
      (ann.client, "guests", late(-91, -12), (0, 0, 5, 100)),
    ] {
      path = ask(client, event, part, body)
      approved = coordinator().post("{path}/approve", "")
      expect approved.text_at("status") == "approved" and approved.text_at("settled_by") == "cora"
      expect refusal(coordinator("dan").post("{path}/approve", "")) == "409 not_pending"
      expect refusal(coordinator("dan").post("{path}/decline", "")) == "409 not_pending"

      saved = ann.client.get(event)
      (guests, vegans) = (saved.int_at("guests.count"), saved.int_at("guests.meals.vegan"))
      expect (guests, vegans, saved.int_at("staff.count"), saved.int_at("billable_guests"))
        == expected
      expect saved.int_at("guarantee") == 100 and saved.text_at("stage") == "diets_closed"
    }
  })
}

// The guests' count, and then their standard, vegan and halal meals.
fn guests_of(event: Str) -> List<Int> {
  reply = coordinator().get(event)
  ["count", "meals.standard", "meals.vegan", "meals.halal"].map(it => reply.int_at("guests.{it}"))
}

// The guarantee, the billable guests and the meals to cook.
fn bill_and_meals(host: TestClient, cook: TestClient, event: Str) -> List<Int> {
  (bill, sheet) = (host.get(event), cook.get("{event}/totals"))
  [bill.int_at("guarantee"), bill.int_at("billable_guests"), sheet.int_at("total_meals")]
}

// The part and the count change of each late change, as in "guests 2".
fn late_changes(cook: TestClient, event: Str) -> List<Text> {
  sheet = cook.get("{event}/totals")
  List.filled_by(sheet.int_at("late_changes.size"), i => {
    "{sheet.text_at("late_changes.{i}.part")} {sheet.int_at("late_changes.{i}.count_change")}"
  })
}

test "an approval adds to the guests as they then stand, and leaves the count closed" {
  with_server(() => {
    (ann, kit) = (add_person("ann", "host"), add_person("kit", "kitchen").client)
    event = book_and_fill(ann)
    wait(11 * day)
    _ = ann.client.put("{event}/guests", revision(94, 10))
    wait(10 * day)

    body = `{"count_change": 2, "meal_changes": {"standard": 1, "halal": 1}, "reason": "Cousins"}`
    cousins = ask(ann.client, event, "guests", body)
    expect ann.client.get(cousins).text_at("status") == "pending"
    expect bill_and_meals(ann.client, kit, event) == [100, 104, 112]
    expect late_changes(kit, event).is_empty()

    expect ann.client.put("{event}/guests", revision(92, 12)).status() == 200
    expect coordinator().post("{cousins}/approve", "").status() == 200
    expect guests_of(event) == [106, 93, 12, 1]
    expect bill_and_meals(ann.client, kit, event) == [100, 106, 114]
    expect late_changes(kit, event) == ["guests 2"]

    expect refusal(coordinator().post("{cousins}/approve", "")) == "409 not_pending"
    expect refusal(ann.client.post("{cousins}/withdraw", "")) == "409 not_pending"
    for other_count in [revision(95, 12), revision(92, 12)] {
      expect refusal(ann.client.put("{event}/guests", other_count)) == "409 count_closed"
    }
  })
}

test "approvals change what's cooked, even after the start, and the bill stops at the guarantee" {
  with_server(() => {
    (ann, kit) = (add_person("ann", "host"), add_person("kit", "kitchen").client)
    (event, cora) = (book_and_fill(ann), coordinator())
    wait(31 * day)
    for body in [late(2), late(0, -10)] {
      expect cora.post("{ask(ann.client, event, "guests", body)}/approve", "").status() == 200
    }

    expect guests_of(event) == [92, 92, 0, 0]
    expect bill_and_meals(ann.client, kit, event) == [100, 100, 100]

    wait(10 * day)
    plate = `{"count_change":1,"meal_changes":{"kosher":1},"reason":"Ann's photographer"}`
    expect cora.post("{ask(cora, event, "staff", plate)}/approve", "").status() == 200
    expect bill_and_meals(ann.client, kit, event) == [100, 100, 101]
    expect late_changes(kit, event) == ["guests 2", "guests -10", "staff 1"]

    sheet = kit.get("{event}/totals")
    expect sheet.int_at("staff_plates") == 9
    expect not sheet.contains("photographer") and not sheet.contains("cora")
  })
}

test "a request that no longer fits stays pending, and can be approved once it fits again" {
  with_server(() => {
    ann = add_person("ann", "host")
    event = book_and_fill(ann)
    wait(21 * day)
    (fewer, most) = (
      ask(ann.client, event, "guests", late(0, -10)),
      ask(ann.client, event, "guests", late(999_900)),
    )
    one_more = ask(ann.client, event, "guests", late(1))
    expect coordinator().post("{one_more}/approve", "").status() == 200
    before = ann.client.put("{event}/guests", revision(92, 9)).body

    for path in [fewer, most] {
      expect refusal(coordinator().post("{path}/approve", "")) == "409 does_not_fit"
      expect ann.client.get(path).text_at("status") == "pending"
    }

    expect ann.client.get(event).body == before
    expect ann.client.put("{event}/guests", revision(91, 10)).status() == 200
    for path in [fewer, most] {
      expect coordinator().post("{path}/approve", "").status() == 200
    }

    expect ann.client.get(event).int_at("guests.count") == 999_991
  })
}

test "a request that another approval has left no room for stays in the queue until it's declined" {
  with_server(() => {
    (ann, cora) = (add_person("ann", "host"), coordinator())
    event = book_and_fill(ann)
    wait(31 * day)
    coeliac = `{"count_change":0,"meal_changes":{"vegan":-1,"gluten_free":1},"reason":"A coeliac"}`
    no_vegans = ask(ann.client, event, "guests", late(0, -10))
    stuck = ask(ann.client, event, "guests", coeliac)
    expect cora.post("{no_vegans}/approve", "").status() == 200

    expect refusal(cora.post("{stuck}/approve", "")) == "409 does_not_fit"
    expect cora.get("/requests?status=pending").json_at("requests") == "[{cora.get(stuck).body}]"
    declined = cora.post("{stuck}/decline", "")
    expect declined.text_at("status") == "declined" and declined.text_at("settled_by") == "cora"
    expect refusal(ann.client.post("{event}/guests/requests", coeliac)) == "409 does_not_fit"
  })
}

test "a host whose token is revoked can still have a request approved, and an event booked" {
  with_server(() => {
    (ann, cora) = (add_person("ann", "host"), coordinator())
    event = book_and_fill(ann)
    wait(41 * day)
    path = ask(ann.client, event, "guests", late(2))
    expect cora.delete("/people/{ann.id}/token").status() == 204

    expect ann.client.post("{path}/withdraw", "").status() == 401
    expect cora.post("{path}/approve", "").status() == 200
    expect venue.try_booking(ann.id, venue.may_schedule).status() == 201

    renewed = as_user("ann").with_login(cora.post("/people/{ann.id}/token", ""))
    expect renewed.get(path).text_at("status") == "approved"
    saved = renewed.get(event)
    expect saved.int_at("guarantee") == 100 and saved.int_at("billable_guests") == 102
  })
}

test "of approvals that arrive together, each counts once, and only while it fits" {
  with_server(() => {
    ann = add_person("ann", "host")
    event = book_and_fill(ann)
    venue.close_now(event)
    paths = List.filled_by(2, _ => ask(ann.client, event, "guests", late(0, -6)))
    replies = simulate(only: [], () => tasks.map_index(4, i => {
      coordinator(if i < 2 { "cora" } else { "dan" }).post("{paths[i % 2]}/approve", "")
    }))

    refusals = replies.filter(reply => reply.status() != 200).map(reply => refusal(reply))
    expect refusals.sorted() == ["409 does_not_fit", "409 does_not_fit", "409 not_pending"]
    sheet = coordinator().get("{event}/totals")
    expect sheet.int_at("meals.vegan") == 4 and sheet.int_at("late_changes.size") == 1
  })
}

test "of an approval, a decline and a withdrawal that arrive together, just one counts" {
  with_server(() => {
    ann = add_person("ann", "host")
    event = venue.book(ann)
    move_clock(21 * day)
    path = ask(ann.client, event, "guests", late(2))
    replies = simulate(only: [], () => tasks.map_index(3, i => match i {
      0 => coordinator().post("{path}/approve", "")
      1 => coordinator("dan").post("{path}/decline", "")
      else => ann.client.post("{path}/withdraw", "")
    }))

    saved = ann.client.get(path).body
    expect replies.count(reply => reply.status() == 200) == 1
    expect replies.all(reply => reply.body == saved or refusal(reply) == "409 not_pending")
    expect ann.client.get(event).int_at("guests.count")
      == if replies[0].status() == 200 { 2 } else { 0 }
  })
}

test "the winner of a race between an approval and a withdrawal outlasts a kill" {
  with_server(() => {
    (ann, kit) = (add_person("ann", "host"), add_person("kit", "kitchen").client)
    event = book_and_fill(ann)
    venue.close_now(event)
    path = ask(ann.client, event, "guests", late(1))
    replies = simulate(only: [], () => tasks.map_index(2, i => {
      if i == 0 { return coordinator().post("{path}/approve", "") }
      ann.client.post("{path}/withdraw", "")
    }))

    is_approved = replies[0].status() == 200
    (winner, loser) = if is_approved { (replies[0], replies[1]) } else { (replies[1], replies[0]) }
    expect winner.status() == 200 and refusal(loser) == "409 not_pending"

    expected = if is_approved { ("approved", 101, 1) } else { ("withdrawn", 100, 0) }
    for is_restarted in [false, true] {
      if is_restarted {
        kill()
        start([])
      }

      expect ann.client.get(path).body == winner.body
      expect (winner.text_at("status"), guests_of(event)[0], late_changes(kit, event).size)
        == expected
    }
  })
}

test "a revision that races an approval doesn't undo it" {
  with_server(() => {
    ann = add_person("ann", "host")
    event = book_and_fill(ann)
    move_clock(21 * day)
    path = ask(ann.client, event, "guests", late(2))
    replies = simulate(only: [], () => tasks.map_index(2, i => {
      if i == 0 { return coordinator().post("{path}/approve", "") }
      ann.client.put("{event}/guests", revision(80, 20))
    }))

    is_revised = replies[1].status() == 200
    expect replies[0].status() == 200 and (is_revised or refusal(replies[1]) == "409 count_closed")
    saved = ann.client.get(event)
    expect saved.int_at("guests.count") == 102
    expect saved.int_at("guests.meals.vegan") == if is_revised { 20 } else { 10 }
  })
}
