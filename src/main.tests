// Tests of the whole server: who may call what, races and failures.
import tasks
import server/access_test { Customer }
import server/request_search
import server/scenarios { Reply, becomes_true, move_clock, set_disk_fault, wait }
import ./venue {
  Member, add_person, ask, book, coordinator, cutoffs, day_at, late, revision, with_server,
}

with scenarios

// A customer is one host. The venue's staff serve them all.
fn set_up_customer(name: Str) -> Customer {
  (host, kit) = (add_person(name, "host"), add_person("cook for {name}", "kitchen").client)
  event = book(host, "{name}'s gala")
  every_diet = `{"standard":1,"vegetarian":1,"vegan":1,"gluten_free":1,"halal":1,"kosher":1}`
  _ = host.client.put("{event}/guests", "\{\"count\":6,\"meals\":{every_diet}}")
  _ = coordinator().put("{event}/staff", revision(1))
  _ = coordinator().put("{event}/schedule", cutoffs(1, 2, 3))
  _ = venue.postpone(coordinator(), event, 1)

  // A second event has closed, and has late requests.
  closed = book(host, "{name}'s supper")
  venue.close_now(closed)
  _ = ask(host.client, closed, "guests", late(1, reason: "{name}'s cousin"))
  plate = ask(coordinator(), closed, "staff", late(1, reason: "{name}'s photographer"))
  _ = coordinator().post("{plate}/approve", "")

  Customer {
    people: [host.client],
    staff: [coordinator(), kit],
    staff_only: [
      "/people/*",
      "/totals",
      "POST /events",
      "DELETE /events/:id",
      "/events/:id/staff",
      "/events/:id/staff/requests",
      "/events/:id/schedule",
      "/events/:id/postpone",
      "/events/:id/totals",
      "/requests/:id/approve",
      "/requests/:id/decline",
    ],
    refused: [(kit, "/* except /totals /events/:id/totals /healthz")],
  }
}

test "each route keeps hosts apart" {
  set_time_limit(5m)
  access_test.run(with_server, set_up_customer)
}

test "no sequence of requests breaks a rule" (seed: request_search.Seed) {
  set_time_limit(5m)
  request_search.run(with_server, seed, set_up_customer)
}

test "revisions that arrive together are each applied whole" {
  with_server(() => {
    (ann, kit) = (add_person("ann", "host"), add_person("kit", "kitchen").client)
    event = book(ann)
    replies = simulate(only: [], () => tasks.map_index(4, i => match i {
      0 => ann.client.put("{event}/guests", revision(10, 1))
      1 => ann.client.put("{event}/guests", revision(20, 2))
      2 => coordinator().put("{event}/staff", revision(300))
      else => kit.get("{event}/totals")
    }))

    expect replies.all(reply => reply.status() == 200)
    expect replies[3].int_at("total_meals") is 0 | 11 | 22 | 300 | 311 | 322
    sheet = kit.get("{event}/totals")
    expect (sheet.int_at("total_meals"), sheet.int_at("meals.vegan")) is (311, 1) | (322, 2)
  })
}

// `replies` has the write's reply, and then those to two reads of the event after its cutoff.
// `saved` is a read once everything has settled.
data Race { replies: List<Reply>, saved: Reply }

// Books an event with 100 guests, and sends a write just before or just after its first cutoff. The
// write is saved slowly, so a read can come after the cutoff and before the write is on disk.
fn race_first_cutoff(write: concurrent fn(Member, Str) -> Reply) -> Race {
  host = add_person("ann", "host")
  event = book(host)
  _ = host.client.put("{event}/guests", revision(100))

  // Moving the clock is quicker to simulate than ten days are. The wait lets the job that saves
  // cutoffs notice it, and leaves a second to go.
  move_clock(day_at(10) - Clock.now() - 5s)
  wait(4s)

  sent_after = each(900ms, 1100ms)
  set_disk_fault(:slow(300ms))
  replies = simulate(only: [], () => tasks.map_index(3, i => {
    wait(if i == 0 { sent_after } else { 1050ms * i })
    if i == 0 { write(host, event) } else { host.client.get(event) }
  }))

  wait(5s)
  Race { replies, saved: host.client.get(event) }
}

test "when a reduction races the first cutoff, everyone is told the same guarantee" {
  with_server(() => {
    Race { replies, saved } =
      race_first_cutoff((host, event) => host.client.put("{event}/guests", revision(80)))

    guarantee = if replies[0].text_at("stage") == "open" { "80" } else { "100" }
    expect saved.json_at("guarantee") == guarantee
    expect replies.all(reply => ["null", guarantee].has(reply.json_at("guarantee")))
  })
}

test "when a new schedule or a removal races the first cutoff, a guarantee that was seen stays" {
  with_server(() => {
    is_removal = each(false, true)
    Race { replies, saved } = race_first_cutoff((_, event) => {
      if is_removal { return coordinator().delete(event) }
      coordinator().put("{event}/schedule", cutoffs(15, 20, 30))
    })

    if replies[0].status() == 409 {
      expect saved.int_at("guarantee") == 100
    } else {
      expect replies[0].status() == if is_removal { 204 } else { 200 }
      expect if is_removal { saved.status() == 404 } else { saved.text_at("stage") == "open" }
      expect not replies.any(reply => reply.contains(`"guarantee":100`))
    }
  })
}

test "when a postponement races the first cutoff, the start moves and a guarantee that was seen stays" {
  with_server(() => {
    Race { replies, saved } =
      race_first_cutoff((_, event) => venue.postpone(coordinator(), event, 5))

    (first, guarantee) = if replies[0].text_at("stage") == "open" {
      (15, "null")
    } else {
      (10, "100")
    }

    expect saved.json_at("schedule") == cutoffs(first, 25, 35, starts: 45)
    expect saved.json_at("guarantee") == guarantee
    expect replies.all(reply => ["null", guarantee].has(reply.json_at("guarantee")))
  })
}

test "a cutoff that passes while the disk is full takes effect once there's room" {
  with_server(() => {
    ann = add_person("ann", "host")
    event = book(ann)
    _ = ann.client.put("{event}/guests", revision(100))
    set_disk_fault(:full)
    expect ann.client.put("{event}/guests", revision(50)).status() == 507
    expect ann.client.get("/healthz").status() == 200  // README.md warns of this.
    wait(day_at(10) - Clock.now() + 1m)

    set_disk_fault(:ok)
    expect becomes_true(2m, () => ann.client.get(event).json_at("guarantee") == "100")
    expect ann.client.put("{event}/guests", revision(50)).int_at("billable_guests") == 100
  })
}

test "whatever fails, an acknowledged revision is kept, and so is the guarantee" {
  set_time_limit(5m)
  with_server(() => {
    ann = add_person("ann", "host")
    event = book(ann)
    _ = ann.client.put("{event}/guests", revision(100))
    wait(day_at(10) - Clock.now() - 1s)

    reply = simulate(() => {
      wait(2s)
      ann.client.put("{event}/guests", revision(70, 10))
    })

    wait(2m)
    saved = ann.client.get(event)
    guests = (saved.int_at("guests.count"), saved.int_at("guests.meals.vegan"))
    expect guests == (80, 10) or (guests == (100, 0) and reply.end is not :status(200))
    expect saved.int_at("guarantee") == 100 and saved.int_at("billable_guests") == 100
  })
}
