// The owner's cases for late requests. Each goes on from the one before.
import tasks
import server/scenarios { TestClient, day, kill, start, wait }
import ./venue { add_person, ask, coordinator, late, refusal, revision, with_server }

with scenarios

data Gala { path: Text, ann: TestClient, bob: TestClient, cora: TestClient, kit: TestClient }

// It had 100 guests at its first cutoff, and its count has closed at 104.
fn gala() -> Gala {
  (ann, cora) = (add_person("ann", "host"), coordinator())
  path = venue.book(ann)
  _ = ann.client.put("{path}/guests", revision(100))
  _ = cora.put("{path}/staff", revision(8))
  wait(11 * day)
  _ = ann.client.put("{path}/guests", revision(94, 10))
  wait(10 * day)

  (bob, kit) = (add_person("bob", "host").client, add_person("kit", "kitchen").client)
  Gala { path, ann: ann.client, bob, cora, kit }
}

// The guests' count, and then their standard, vegan and halal meals.
fn Gala.guests(self) -> List<Int> {
  event = @ann.get(@path)
  ["count", "meals.standard", "meals.vegan", "meals.halal"].map(it => event.int_at("guests.{it}"))
}

fn Gala.billable(self) -> Int { @ann.get(@path).int_at("billable_guests") }

fn Gala.total_meals(self) -> Int { @kit.get("{@path}/totals").int_at("total_meals") }

fn Gala.late_changes(self) -> List<Text> {
  sheet = @kit.get("{@path}/totals")
  List.filled_by(sheet.int_at("late_changes.size"), i => {
    "{sheet.text_at("late_changes.{i}.part")} {sheet.int_at("late_changes.{i}.count_change")}"
  })
}

fn Gala.refusal_of(self, client: TestClient, part: Str, body: Str) -> Text {
  refusal(client.post("{@path}/{part}/requests", body))
}

// Case 1. Returns the request's path.
fn Gala.ask_for_cousins(self) -> Text {
  body = `{"count_change": 2, "meal_changes": {"standard": 1, "halal": 1}, "reason": "Two cousins"}`
  cousins = ask(@ann, @path, "guests", body)
  expect @ann.get(cousins).text_at("status") == "pending"
  expect @total_meals() == 112 and @late_changes().is_empty()

  expect @refusal_of(@ann, "guests", body.replace(`, "halal": 1`, "")) == "422 meals_mismatch"
  expect @refusal_of(@ann, "guests", late(-1, 1)) == "409 not_late"
  expect @refusal_of(@cora, "staff", late(1)) == "409 not_late"
  cousins
}

// Case 2.
fn Gala.revise_and_approve(self, cousins: Str) {
  expect @ann.put("{@path}/guests", revision(92, 12)).status() == 200
  expect @cora.post("{cousins}/approve", "").status() == 200
  expect @guests() == [106, 93, 12, 1] and @ann.get(@path).int_at("guarantee") == 100
  expect @billable() == 106 and @total_meals() == 114 and @late_changes() == ["guests 2"]

  expect refusal(@cora.post("{cousins}/approve", "")) == "409 not_pending"
  expect refusal(@ann.post("{cousins}/withdraw", "")) == "409 not_pending"
  for body in [revision(95, 12), revision(92, 12)] {
    expect refusal(@ann.put("{@path}/guests", body)) == "409 count_closed"
  }
}

// Case 3.
fn Gala.lose_the_vegans(self) {
  wait(10 * day)
  coeliac = `{"count_change":0,"meal_changes":{"vegan":-1,"gluten_free":1},"reason":"A coeliac"}`
  (first, second) = (ask(@ann, @path, "guests", late(0, -12)), ask(@ann, @path, "guests", coeliac))
  expect @cora.post("{first}/approve", "").status() == 200
  expect @guests() == [94, 93, 0, 1] and @billable() == 100 and @total_meals() == 102

  expect refusal(@cora.post("{second}/approve", "")) == "409 does_not_fit"
  expect @cora.get("/requests?status=pending").json_at("requests") == "[{@cora.get(second).body}]"
  declined = @cora.post("{second}/decline", "")
  expect declined.text_at("status") == "declined" and declined.text_at("settled_by") == "cora"

  expect @refusal_of(@ann, "guests", coeliac) == "409 does_not_fit"
  expect @refusal_of(@ann, "guests", late(0)) == "409 not_late"
}

// Case 4. Returns the request's path.
fn Gala.feed_the_photographer(self) -> Text {
  wait(10 * day)
  body = `{"count_change":1,"meal_changes":{"kosher":1},"reason":"Ann's photographer"}`
  plate = ask(@cora, @path, "staff", body)
  expect @cora.post("{plate}/approve", "").status() == 200
  expect @total_meals() == 103 and @billable() == 100
  expect @late_changes() == ["guests 2", "guests -12", "staff 1"]

  sheet = @kit.get("{@path}/totals")
  expect sheet.int_at("staff_plates") == 9
  expect not sheet.contains("photographer") and not sheet.contains("cora")
  plate
}

// Case 5.
fn Gala.check_access(self, cousins: Str, plate: Str) {
  for query in ["", "event={@path.trim_prefix("/events/")}"] {
    listed = [@cora, @ann, @bob].map(it => it.get("/requests?{query}").int_at("requests.size"))
    expect listed == [4, 3, 0]
  }

  expect @refusal_of(@bob, "guests", late(1)) == "404 not_found"
  for (client, hidden) in [(@bob, cousins), (@ann, plate)] {
    expect client.get(hidden).status() == 404
    expect client.post("{hidden}/withdraw", "").status() == 404
  }

  for (clients, path, body) in [
    ([@ann, @kit], "{cousins}/approve", ""),
    ([@ann, @kit], "{cousins}/decline", ""),
    ([@ann, @kit], "{@path}/staff/requests", late(1)),
    ([@cora, @kit], "{plate}/withdraw", ""),
    ([@cora, @kit], "{@path}/guests/requests", late(1)),
  ] {
    for client in clients { expect refusal(client.post(path, body)) == "403 wrong_role" }
  }

  for path in ["/requests", cousins, "/requests/nothing"] {
    expect refusal(@kit.get(path)) == "403 wrong_role"
  }
}

// Case 6.
fn Gala.race_to_settle(self) {
  path = ask(@ann, @path, "guests", late(1))
  replies = simulate(only: [], () => tasks.map_index(2, i => {
    if i == 0 { @cora.post("{path}/approve", "") } else { @ann.post("{path}/withdraw", "") }
  }))

  is_approved = replies[0].status() == 200
  (winner, loser) = if is_approved { (replies[0], replies[1]) } else { (replies[1], replies[0]) }
  expect winner.status() == 200 and refusal(loser) == "409 not_pending"
  expected = if is_approved { ("approved", 95, 4) } else { ("withdrawn", 94, 3) }
  expect (@ann.get(path).text_at("status"), @guests()[0], @late_changes().size) == expected

  kill()
  start([])
  expect @ann.get(path).body == winner.body
  expect (winner.text_at("status"), @guests()[0], @late_changes().size) == expected
}

// Case 7.
fn Gala.use_up_requests(self) {
  for _ in 0..96 {
    expect @ann.post("{ask(@ann, @path, "guests", late(1))}/withdraw", "").status() == 200
  }

  expect @refusal_of(@ann, "guests", late(1)) == "409 too_many_requests"
  _ = ask(@cora, @path, "staff", late(1))
}

test "a banquet's late requests, from the first to the last that it may have" {
  set_time_limit(5m)
  with_server(() => {
    event = gala()
    cousins = event.ask_for_cousins()
    event.revise_and_approve(cousins)
    event.lose_the_vegans()
    event.check_access(cousins, event.feed_the_photographer())
    event.race_to_settle()
    event.use_up_requests()
  })
}
