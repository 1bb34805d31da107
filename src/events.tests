import server/scenarios { TestClient }
import ./venue { add_person, coordinator, cutoffs, refusal, try_booking, with_server }

with scenarios

test "a new event is open, and has nobody in it" {
  with_server(() => {
    ann = add_person("ann", "host")
    event = ann.client.get(venue.book(ann))
    expect event.text_at("name") == "Gala" and event.text_at("host") == ann.id
    expect event.json_at("schedule") == cutoffs(10, 20, 30)
    expect event.text_at("stage") == "open" and event.json_at("guarantee") == "null"
    expect event.int_at("guests.count") == 0 and event.int_at("billable_guests") == 0
  })
}

test "a booking needs a host, and cutoffs that are in order and still ahead" {
  with_server(() => {
    (ann, kit) = (add_person("ann", "host"), add_person("kit", "kitchen"))
    for id in [kit.id[..], "nobody", "", "x".repeat(10_000)] {
      expect refusal(try_booking(id, cutoffs(10, 20, 30))) == "422 unknown_host"
    }

    for schedule in [
      cutoffs(20, 10, 30),
      cutoffs(10, 10, 30),
      cutoffs(10, 20, 20),
      cutoffs(10, 20, 41),
    ] {
      expect try_booking(ann.id, schedule).status() == 400
    }

    expect refusal(try_booking(ann.id, cutoffs(-1, 20, 30))) == "422 cutoff_in_past"
    expect coordinator().get("/events").int_at("events.size") == 0
  })
}

fn names_listed(client: TestClient) -> List<Text> {
  reply = client.get("/events")
  List.filled_by(reply.int_at("events.size"), i => reply.text_at("events.{i}.name"))
}

test "hosts see their own events and coordinators see all, by date" {
  with_server(() => {
    (ann, bo) = (add_person("ann", "host"), add_person("bo", "host"))
    gala = venue.book(ann, "Gala", starts: 50)
    _ = venue.book(bo, "Wedding", starts: 45)
    _ = venue.book(ann, "Supper", starts: 40)

    expect names_listed(ann.client) == ["Supper", "Gala"]
    expect names_listed(bo.client) == ["Wedding"]
    expect names_listed(coordinator()) == ["Supper", "Wedding", "Gala"]
    expect coordinator().get(gala).status() == 200
    expect bo.client.get(gala).status() == 404
    expect refusal(add_person("kit", "kitchen").client.get(gala)) == "403 wrong_role"
  })
}
