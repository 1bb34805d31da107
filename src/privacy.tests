// Each test plays a scene in two worlds that differ only in a secret, and fails if an outsider is
// sent anything different by any route.
import server/scenarios { Reply, TestClient, day, wait }
import server/two_worlds
import ./venue {
  day_at, starting, Member, add_person, ask, book, close_now, coordinator, cutoffs, late, revision,
  try_booking, with_server,
}

with scenarios

// `two_worlds` can't make up a late request that works, so each scene has its outsider send them.
fn try_asking(outsider: TestClient, event: Str) {
  for part in ["guests", "staff"] { _ = outsider.post("{event}/{part}/requests", late(1)) }
}

test "a host can't tell that another has an event" {
  set_time_limit(5m)
  two_worlds.run(with_server, worlds => {
    (ann, bo) = (add_person("ann", "host"), add_person("bo", "host"))
    try_asking(bo.client, book(bo, "Supper", starting(day_at(39))))
    _ = worlds.secretly(
      owner: ann.client,
      outsiders: [bo.client],
      () => try_booking(ann.id, cutoffs(10, 20, 30, starts: 40)),
    )

    // Ann's event falls between Bo's, where it could shorten a page or move a cursor.
    _ = book(bo, "Wedding", starting(day_at(41)))
    worlds.also_get(["/events?limit=1", "/events?limit=2"])
  })
}

test "the kitchen can't tell whose event it is" {
  set_time_limit(5m)
  two_worlds.run(with_server, worlds => {
    (ann, bo, kit) =
      (add_person("ann", "host"), add_person("bo", "host"), add_person("kit", "kitchen"))

    // These start at the same time as the secret one, so that the order of a tie is compared too.
    try_asking(kit.client, book(ann, "Supper"))
    _ = book(bo, "Wedding")
    _ = worlds.secretly_either(
      owner: coordinator(),
      outsiders: [kit.client],
      () => try_booking(ann.id, cutoffs(10, 20, 30)),
      () => try_booking(bo.id, cutoffs(10, 20, 30)),
    )
    worlds.also_get(["/totals?limit=1", "/totals?limit=2"])
  })
}

// Leaves the event with this guarantee, and with 80 guests.
fn guarantee(host: Member, event: Str, count: Int) -> Reply {
  expect host.client.put("{event}/guests", revision(count)).status() == 200
  wait(11 * day)
  host.client.put("{event}/guests", revision(80))
}

test "the kitchen can't tell a guarantee from what it's told afterward" {
  set_time_limit(5m)
  two_worlds.run(with_server, worlds => {
    (ann, kit) = (add_person("ann", "host"), add_person("kit", "kitchen"))
    event = book(ann)
    _ = worlds.secretly_either(
      owner: ann.client,
      outsiders: [kit.client],
      () => guarantee(ann, event, 100),
      () => guarantee(ann, event, 60),
    )
    try_asking(kit.client, event)
  })
}

test "a host can't tell that another host or a coordinator has made a request" {
  set_time_limit(5m)
  is_staff = each(false, true)
  two_worlds.run(with_server, worlds => {
    (ann, bo) = (add_person("ann", "host"), add_person("bo", "host"))
    (anns, bos) = (book(ann), book(bo))
    for event in [anns, bos] { close_now(event) }

    // The secret falls between Bo's own requests, and one for staff is on his own event.
    try_asking(bo.client, bos)
    (asker, path) = if is_staff {
      (coordinator(), "{bos}/staff")
    } else {
      (ann.client, "{anns}/guests")
    }

    _ = worlds.secretly(
      owner: asker,
      outsiders: [bo.client],
      () => asker.post("{path}/requests", late(2)),
    )
    for event in [bos, anns] { try_asking(bo.client, event) }

    for event in [bos, anns] {
      query = "/requests?event={event.trim_prefix("/events/")}"
      worlds.also_get(["{query}&limit=1", "{query}&limit=2", "{query}&status=pending"])
    }

    worlds.also_get(["/requests?limit=1", "/requests?limit=2"])
  })
}

fn approved_plate(by: Str, event: Str, reason: Str) -> Reply {
  path = ask(coordinator(by), event, "staff", late(1, reason: reason))
  coordinator(by).post("{path}/approve", "")
}

test "the kitchen can't tell who asked for a late change, or why" {
  set_time_limit(5m)
  two_worlds.run(with_server, worlds => {
    (event, kit) = (book(add_person("ann", "host")), add_person("kit", "kitchen").client)
    close_now(event)
    _ = worlds.secretly_either(
      owner: coordinator(),
      outsiders: [kit],
      () => approved_plate("cora", event, "A photographer"),
      () => approved_plate("dan", event, "A violinist"),
    )
    _ = kit.put("{event}/staff", revision(1))
    try_asking(kit, event)
  })
}
