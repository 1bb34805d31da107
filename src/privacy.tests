// Each test plays a scene in two worlds that differ only in a secret, and fails if an outsider is
// sent anything different by any route.
import server/scenarios { Reply, day, wait }
import server/two_worlds
import ./venue {
  Member, add_person, book, coordinator, cutoffs, revision, try_booking, with_server,
}

with scenarios

test "a host can't tell that another has an event" {
  set_time_limit(5m)
  two_worlds.run(with_server, worlds => {
    (ann, bo) = (add_person("ann", "host"), add_person("bo", "host"))
    _ = book(bo, "Supper", starts: 39)
    _ = worlds.secretly(
      owner: ann.client,
      outsiders: [bo.client],
      () => try_booking(ann.id, cutoffs(10, 20, 30, starts: 40)),
    )

    // Ann's event falls between Bo's, where it could shorten a page or move a cursor.
    _ = book(bo, "Wedding", starts: 41)
    worlds.also_get(["/events?limit=1", "/events?limit=2"])
  })
}

test "the kitchen can't tell whose event it is" {
  set_time_limit(5m)
  two_worlds.run(with_server, worlds => {
    (ann, bo, kit) =
      (add_person("ann", "host"), add_person("bo", "host"), add_person("kit", "kitchen"))

    // These start at the same time as the secret one, so that the order of a tie is compared too.
    _ = book(ann, "Supper")
    _ = book(bo, "Wedding")
    _ = worlds.secretly_either(
      owner: coordinator(),
      outsiders: [kit.client],
      () => try_booking(ann.id, cutoffs(10, 20, 30)),
      () => try_booking(bo.id, cutoffs(10, 20, 30)),
    )
    worlds.also_get(["/totals?limit=1", "/totals?limit=2"])
  })
}

// Leaves the event with this guarantee, and with 80 guests.
fn guarantee(host: Member, event: Str, count: Int) -> Reply {
  expect host.client.put("{event}/guests", revision(count)).status() == 200
  wait(11 * day)
  host.client.put("{event}/guests", revision(80))
}

test "the kitchen can't tell a guarantee from what it's told afterward" {
  set_time_limit(5m)
  two_worlds.run(with_server, worlds => {
    (ann, kit) = (add_person("ann", "host"), add_person("kit", "kitchen"))
    event = book(ann)
    _ = worlds.secretly_either(
      owner: ann.client,
      outsiders: [kit.client],
      () => guarantee(ann, event, 100),
      () => guarantee(ann, event, 60),
    )
  })
}
