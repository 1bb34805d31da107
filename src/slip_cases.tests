// The owner's cases for slips that have to be refused. Each goes on from the one before.
import server/scenarios { Reply, TestClient, anonymous, day, wait }
import ./venue {
  starting, with_key, add_person, ask, book, coordinator, cutoffs, day_at, late, postpone, refusal,
  revision, with_server,
}

with scenarios

// `gala`, `lunch` and `supper` are the events' paths.
data Hall {
  gala: Text,
  lunch: Text,
  supper: Text,
  ann: venue.Member,
  bob: venue.Member,
  cora: TestClient,
  kit: TestClient,
}

// It's day 35. Ann's gala starts tomorrow and her lunch has started. Bob's supper is still open.
fn hall() -> Hall {
  (ann, bob, kit) =
    (add_person("ann", "host"), add_person("bob", "host"), add_person("kit", "kitchen"))
  (gala, lunch) =
    (book(ann, "Gala", starting(day_at(36))), book(ann, "Lunch", starting(day_at(34))))
  for event in [gala, lunch] { _ = ann.client.put("{event}/guests", revision(100)) }
  supper = venue.try_booking(bob.id, cutoffs(50, 60, 70, starts: 80), "Supper").text_at("id")
  wait(35 * day)
  Hall { gala, lunch, supper: "/events/{supper}", ann, bob, cora: coordinator(), kit: kit.client }
}

fn Hall.billable(self, event: Str) -> Int { @cora.get(event).int_at("billable_guests") }

fn Hall.is_pending(self, request: Str) -> Bool { @cora.get(request).text_at("status") == "pending" }

// Case 1.
fn Hall.approve_only_in_full(self) {
  request = ask(@ann.client, @gala, "guests", late(10))
  keyed = with_key(@cora, "ten more")
  for (query, body) in [("", `{"count_change": 2}`), ("", "junk"), ("?count_change=2", "")] {
    expect keyed.post("{request}/approve{query}", body).status() == 400
    expect @is_pending(request) and @billable(@gala) == 100
  }

  expect keyed.post("{request}/approve", "").status() == 200
  expect @billable(@gala) == 110
}

// Case 2.
fn Hall.send_unwanted_bodies(self) {
  request = ask(@ann.client, @gala, "guests", late(1))
  expect @cora.post("{request}/decline", `{"reason": "No room"}`).status() == 400
  expect @ann.client.post("{request}/withdraw", `{"reason": "No room"}`).status() == 400
  expect @is_pending(request)
  expect @cora.post("{request}/decline", `{}`).status() == 200

  (dry_run, token) = (`{"dry_run": true}`, "/people/{@bob.id}/token")
  expect @cora.call("DELETE", @supper, dry_run).status() == 400
  expect @cora.post(token, dry_run).status() == 400
  expect @cora.call("DELETE", token, dry_run).status() == 400
  expect @bob.client.get(@supper).text_at("name") == "Supper"

  expect anonymous().post("{request}/approve", dry_run).status() == 401
  expect @kit.post("{request}/approve", dry_run).status() == 400
}

// The names and the meals of the banquets that the kitchen has coming.
fn Hall.coming(self) -> List<(Text, Int)> {
  reply = @kit.get("/totals?from={Clock.now()}")
  List.filled_by(reply.int_at("totals.size"), i => {
    (reply.text_at("totals.{i}.name"), reply.int_at("totals.{i}.total_meals"))
  })
}

// Case 3.
fn Hall.keep_the_start_ahead(self) {
  (path, gone_by) = ("{@gala}/schedule", starting(day_at(30)))
  expect refusal(@cora.put(path, gone_by)) == "422 start_in_past"
  expect @cora.get(@gala).json_at("schedule") == starting(day_at(36))
  expect @coming() == [("Gala", 110), ("Supper", 0)]

  backdated = gone_by.replace("{day_at(10)}", "{day_at(10) - 1s}")
  expect refusal(@cora.put(path, backdated)) == "409 cutoff_passed"
  expect @cora.put(path, starting(Clock.now() + 1h)).status() == 200
}

// Case 4.
fn Hall.leave_the_lunch_served(self) {
  expect refusal(postpone(@cora, @lunch, 14)) == "409 already_started"
  expect @coming() == [("Gala", 110), ("Supper", 0)]
  expect refusal(postpone(@ann.client, @lunch, 14)) == "403 wrong_role"
  expect @cora.put("{@lunch}/schedule", starting(day_at(34))).status() == 200

  walk_in = ask(@ann.client, @lunch, "guests", late(1))
  expect @cora.post("{walk_in}/approve", "").status() == 200
}

// Case 5.
fn Hall.hold_the_lunch_later(self) {
  next_week = Clock.now() + 7 * day
  expect @cora.put("{@lunch}/schedule", starting(next_week)).status() == 200

  reply = postpone(@cora, @lunch, 1)
  expect reply.status() == 200 and reply.json_at("schedule") == starting(next_week + day)
  expect reply.text_at("stage") == "diets_closed" and reply.int_at("guarantee") == 100
}

// Case 6.
fn Hall.misspell_queries(self) {
  for path in [
    "/requests?state=pending",
    "/requests?status=pending&x=",
    "/totals?form=2040-01-01T00:00:00Z",
    "/events?host=nobody",
    "/people?role=kitchen",
    "{@gala}?limit=1",
  ] {
    expect @cora.get(path).status() == 400
  }

  for (query, listed) in [
    ("status=pending&limit=1&cursor=", 0),
    ("status=", 3),
    ("cursor=zzz", 3),
  ] {
    reply = @cora.get("/requests?{query}")
    expect reply.status() == 200 and reply.int_at("requests.size") == listed
  }

  expect anonymous().get("/healthz?probe=1").status() == 200
}

// Sends this JSON string as an event's name, a person's name and a reason.
fn Hall.send_as_names(self, quoted: Str) -> List<Reply> {
  booking = venue.booking(@bob.id, cutoffs(50, 60, 70, starts: 80), "TEXT")
  [
    @cora.post("/events", booking.replace(`"TEXT"`, quoted)),
    @cora.post("/people", `{"name":"TEXT","role":"host"}`.replace(`"TEXT"`, quoted)),
    @ann.client.post("{@gala}/guests/requests", late(1, reason: "TEXT").replace(`"TEXT"`, quoted)),
  ]
}

fn Hall.lists(self) -> List<Text> {
  ["/events", "/people", "/requests"].map(path => @cora.get(path).body)
}

// Case 7.
fn Hall.send_control_characters(self) {
  before = @lists()
  for quoted in [`"Gala\u001b[2J"`, `"a\u0000"`, `"a\nb"`, `"a\tb"`, `"a\u007f"`, `"a\u009b"`] {
    expect @send_as_names(quoted).map(reply => reply.status()) == [400, 400, 400]
  }

  expect @lists() == before
  for i, reply in @send_as_names(`"Zoë 李 \ud83d\udc69\u200d\ud83c\udf73"`) {
    expect reply.status() == 201
    expect reply.text_at(if i == 2 { "reason" } else { "name" }) == "Zoë 李 👩\u{200d}🍳"
  }
}

test "the owner's cases for slips" {
  with_server(() => {
    scene = hall()
    scene.approve_only_in_full()
    scene.send_unwanted_bodies()
    scene.keep_the_start_ahead()
    scene.leave_the_lunch_served()
    scene.hold_the_lunch_later()
    scene.misspell_queries()
    scene.send_control_characters()
  })
}
