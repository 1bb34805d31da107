// Writes that are sent again under the same Idempotency-Key.
import tasks
import server/scenarios { as_user, day, power_loss, start, wait }
import ./venue {
  with_key, add_person, ask, book, booking, coordinator, cutoffs, late, postpone, refusal, revision,
  with_server,
}

with scenarios

test "a repeated revision doesn't undo a later one, even after a power failure" {
  with_server(() => {
    ann = add_person("ann", "host")
    event = book(ann)
    for (client, part, first, later) in [
      (ann.client, "guests", revision(100), revision(80)),
      (coordinator(), "staff", revision(8), revision(6)),
      (coordinator(), "schedule", cutoffs(11, 21, 31), cutoffs(12, 22, 32)),
    ] {
      (keyed, path) = (with_key(client, part), "{event}/{part}")
      (original, latest) = (keyed.put(path, first), client.put(path, later))
      expect original.status() == 200 and latest.status() == 200
      power_loss()
      start([])

      expect keyed.put(path, first).body == original.body
      expect refusal(keyed.put(path, later)) == "409 key_reused"
      expect ann.client.get(event).body == latest.body
    }
  })
}

test "a booking or a removal isn't repeated for a day" {
  with_server(() => {
    body = booking(add_person("ann", "host").id, cutoffs(10, 20, 30))
    (booker, remover) = (with_key(coordinator(), "book"), with_key(coordinator(), "remove"))
    booked = booker.post("/events", body)
    event = "/events/{booked.text_at("id")}"
    expect remover.delete(event).status() == 204

    wait(23h)
    expect remover.delete(event).status() == 204
    expect booker.post("/events", body).body == booked.body
    expect coordinator().get("/events").int_at("events.size") == 0

    wait(day)
    expect booker.post("/events", body).text_at("id") != booked.text_at("id")
  })
}

test "a repeat neither issues a token, shows one again, nor revokes a later one" {
  with_server(() => {
    (adder, body) = (with_key(coordinator(), "add"), `{"name":"Ann","role":"host"}`)
    path = "/people/{adder.post("/people", body).text_at("id")}/token"
    (revoker, replacer) = (with_key(coordinator(), "revoke"), with_key(coordinator(), "replace"))
    expect revoker.delete(path).status() == 204
    ann = as_user("ann").with_login(replacer.post(path, ""))

    expect refusal(adder.post("/people", body)) == "409 already_done"
    expect refusal(replacer.post(path, "")) == "409 already_done"
    expect revoker.delete(path).status() == 204
    expect coordinator().get("/people").int_at("people.size") == 1
    expect ann.get("/events").status() == 200
  })
}

test "a key shows its response only to its own caller, while their token lasts" {
  with_server(() => {
    (ann, bo) = (add_person("ann", "host"), add_person("bo", "host"))
    (anns, bos) = ("{book(ann)}/guests", "{book(bo)}/guests")
    expect with_key(ann.client).put(anns, revision(100)).status() == 200

    expect with_key(bo.client).put(anns, revision(100)).status() == 404
    expect with_key(bo.client).put(bos, revision(5)).int_at("guests.count") == 5
    expect coordinator().delete("/people/{ann.id}/token").status() == 204
    expect with_key(ann.client).put(anns, revision(100)).status() == 401
  })
}

test "a booking that races its own repeat is made once" {
  with_server(() => {
    body = booking(add_person("ann", "host").id, cutoffs(10, 20, 30))
    replies = simulate(only: [], () => {
      tasks.map_index(3, _ => with_key(coordinator()).post("/events", body))
    })

    listed = coordinator().get("/events")
    expect listed.int_at("events.size") == 1
    expect replies.all(reply => reply.status() == 201 and reply.body == listed.json_at("events.0"))
  })
}

test "whatever fails, a booking that's retried under its key is made once" {
  set_time_limit(5m)
  with_server(() => {
    body = booking(add_person("ann", "host").id, cutoffs(10, 20, 30))
    first = simulate(() => with_key(coordinator()).post("/events", body))
    wait(2m)

    retry = with_key(coordinator()).post("/events", body)
    listed = coordinator().get("/events")
    expect listed.int_at("events.size") == 1 and listed.json_at("events.0") == retry.body
    expect first.end is not :status(201) or first.body == retry.body
  })
}

test "a late request is made and settled once under its keys, even after a power failure" {
  with_server(() => {
    ann = add_person("ann", "host")
    event = book(ann)
    wait(31 * day)
    for (asker, part, settler, verb) in [
      (ann.client, "guests", coordinator(), "approve"),
      (coordinator(), "staff", coordinator(), "decline"),
      (ann.client, "guests", ann.client, "withdraw"),
    ] {
      (keyed_asker, keyed_settler) = (with_key(asker, "ask to {verb}"), with_key(settler, verb))
      asked = keyed_asker.post("{event}/{part}/requests", late(2))
      path = "/requests/{asked.text_at("id")}/{verb}"
      settled = keyed_settler.post(path, "")
      expect asked.status() == 201 and settled.status() == 200
      power_loss()
      start([])

      expect keyed_asker.post("{event}/{part}/requests", late(2)).body == asked.body
      expect refusal(keyed_asker.post("{event}/{part}/requests", late(3))) == "409 key_reused"
      expect keyed_settler.post(path, "").body == settled.body
    }

    expect coordinator().get("/requests").int_at("requests.size") == 3
    expect coordinator().get("{event}/totals").int_at("total_meals") == 2
  })
}

test "whatever fails, a late request that's retried under its key is made once" {
  set_time_limit(5m)
  with_server(() => {
    ann = add_person("ann", "host")
    event = book(ann)
    venue.close_now(event)
    first = simulate(() => with_key(ann.client).post("{event}/guests/requests", late(2)))
    wait(2m)

    retry = with_key(ann.client).post("{event}/guests/requests", late(2))
    expect ann.client.get("/requests").json_at("requests") == "[{retry.body}]"
    expect first.end is not :status(201) or first.body == retry.body
  })
}

test "whatever fails, an approval is saved whole or not at all, and its retry counts once" {
  set_time_limit(5m)
  with_server(() => {
    ann = add_person("ann", "host")
    event = book(ann)
    venue.close_now(event)
    path = ask(ann.client, event, "guests", late(2))
    first = simulate(() => with_key(coordinator()).post("{path}/approve", ""))
    wait(2m)

    (status, sheet) = (ann.client.get(path).text_at("status"), coordinator().get("{event}/totals"))
    saved = (status, sheet.int_at("guest_seats"), sheet.int_at("late_changes.size"))
    expect saved == ("approved", 2, 1)
      or (saved == ("pending", 0, 0) and first.end is not :status(200))

    retry = with_key(coordinator()).post("{path}/approve", "")
    expect retry.status() == 200 and retry.body == ann.client.get(path).body
    expect ann.client.get(event).int_at("guests.count") == 2
  })
}

test "whatever fails, a postponement is saved whole or not at all, and its retry counts once" {
  set_time_limit(5m)
  with_server(() => {
    event = book(add_person("ann", "host"))
    first = simulate(() => postpone(with_key(coordinator()), event, 7))
    wait(2m)

    (saved, later) = (coordinator().get(event).json_at("schedule"), cutoffs(17, 27, 37, starts: 47))
    expect saved == later or (saved == cutoffs(10, 20, 30) and first.end is not :status(200))

    retry = postpone(with_key(coordinator()), event, 7)
    expect retry.json_at("schedule") == later and retry.body == coordinator().get(event).body
  })
}
