// These tests break each rule in `State.rules` on purpose. The routes never do, so nothing else
// would notice if a rule were weakened.
import ./event as banquet { LateChange, Part }
import ./samples { change, hour, party }
import ./schedule { Schedule }

// An event with nobody in it, whose cutoffs are at this hour, and at hours 20 and 30.
fn empty_gala(guarantee_hour: Int = 10) -> Event {
  schedule = Schedule {
    guarantee_at: hour(guarantee_hour),
    count_closes_at: hour(20),
    diets_close_at: hour(30),
    starts_at: hour(40),
  }

  banquet.book("Gala", schedule, hour(0))
}

// The same with 100 guests.
fn gala(guarantee_hour: Int = 10) -> Event {
  empty_gala(guarantee_hour).with_guests(party(100), hour(0))
}

// The event is Ann's.
fn state_with(event: Event) -> State {
  var state = State {}
  for host in ["ann", "bo"] {
    state.people.put(host, Person { name: host, role: :host, token_hash: none })
  }

  state.events.put("gala", Private("ann", event))
  state
}

// The name of the first rule that an edit breaks, or "".
fn first_broken(
  before: State,
  user: Str,
  at_hour: Int,
  make_edit: fn(edit State) fails banquet.Refusal,
) -> Text {
  role: Role = if user == "cora" { :coordinator } else { :host }
  var after = copy before, tx = saved_state.fake_tx(user, hour(at_hour), role.rank)
  make_edit(edit after)
  saved_state.run_rules(before, after, edit tx)
  if tx.broken_rule is some(rule) { "{rule.text()}" } else { "" }
}

fn broken_after(
  saved: Event,
  user: Str,
  at_hour: Int,
  make_edit: fn(edit State) fails banquet.Refusal,
) -> Text {
  first_broken(state_with(saved), user, at_hour, make_edit)
}

fn broken_by(user: Str, at_hour: Int, make_edit: fn(edit State) fails banquet.Refusal) -> Text {
  broken_after(gala(), user, at_hour, make_edit)
}

fn broken_by_replacing(saved: Event, user: Str, at_hour: Int, event: Event) -> Text {
  broken_after(saved, user, at_hour, state => state.events.put("gala", Private("ann", event)))
}

fn broken_by_saving(user: Str, at_hour: Int, event: Event) -> Text {
  broken_by_replacing(gala(), user, at_hour, event)
}

test "only a coordinator changes people" {
  person = Person { name: "bo", role: :host, token_hash: "a new hash" }
  id = each("bo", "new")
  expect broken_by("cora", 0, state => state.people.put(id, person)) == ""
  expect broken_by("bo", 0, state => state.people.put(id, person)).contains("people")
  expect broken_by("ann", 0, state => state.people.remove("bo")).contains("people")
}

test "a person is never deleted, and keeps their role" {
  cook = Person { name: "bo", role: :kitchen, token_hash: none }
  expect broken_by("cora", 0, state => state.people.remove("bo")).contains("never deleted")
  expect broken_by("cora", 0, state => state.people.put("bo", cook)).contains("keeps their role")
}

test "a coordinator books an event for a host, who keeps it" {
  expect broken_by("cora", 0, state => state.events.put("new", Private("bo", empty_gala()))) == ""
  for (user, at_hour, id, host) in [
    ("bo", 0, "new", "bo"),
    ("cora", 0, "new", "nobody"),
    ("cora", 10, "new", "bo"),
    ("cora", 0, "gala", "bo"),
  ] {
    broken = broken_by(user, at_hour, state => state.events.put(id, Private(host, empty_gala())))
    expect broken.contains("books")
  }

  guaranteed = Private("bo", empty_gala().at(hour(10)))
  expect broken_by("cora", 0, state => state.events.put("new", guaranteed)).contains("books")
}

test "a new event has no guests" {
  with_one = Private("bo", empty_gala().with_guests(party(1), hour(0)))
  expect broken_by("cora", 0, state => state.events.put("new", with_one)).contains("no guests")
}

test "only a coordinator removes an event, and only an open one" {
  expect broken_by("cora", 9, state => state.events.remove("gala")) == ""
  expect broken_by("cora", 10, state => state.events.remove("gala")).contains("removes")
  expect broken_by("ann", 9, state => state.events.remove("gala")).contains("removes")
}

test "an event keeps its name" {
  renamed = banquet.book("Ball", gala().schedule, hour(0)).with_guests(party(100), hour(0))
  expect broken_by_saving(each("ann", "cora"), 0, renamed).contains("its name")
}

test "the guarantee is the count at the first cutoff" {
  expect broken_by_saving("ann", 10, gala().with_guests(party(80), hour(10))) == ""

  backdated = gala().with_guests(party(80), hour(9)).at(hour(10))
  expect broken_by_saving("ann", 10, backdated).contains("guarantee")
  expect broken_by_saving("ann", 9, gala().at(hour(10))).contains("guarantee")
}

test "a guarantee that's saved is never lowered, raised or erased" {
  (saved, at_hour) = (gala().at(hour(10)), each(5, 15))
  expect broken_by_replacing(saved, "ann", at_hour, saved.with_guests(party(80), hour(15))) == ""

  rewritten = gala().with_guests(party(each(80, 120)), hour(0)).at(hour(10))
  expect broken_by_replacing(saved, "ann", at_hour, rewritten).contains("guarantee")
  expect broken_by_replacing(saved, "ann", at_hour, gala()).contains("guarantee")
}

test "a closed count or meal doesn't change" {
  for (user, at_hour, event) in [
    ("ann", 20, gala().with_guests(party(80), hour(19))),
    ("ann", 30, gala().with_guests(party(90, 10), hour(29))),
    ("cora", 30, gala().with_staff(party(5), hour(29))),
  ] {
    expect broken_by_saving(user, at_hour - 1, event) == ""
    expect broken_by_saving(user, at_hour, event.at(hour(at_hour))).contains("closed")
  }
}

test "a cutoff is never backdated or reopened" {
  expect broken_by_saving("cora", 5, gala(guarantee_hour: 6)) == ""
  expect broken_by_saving("cora", 5, gala(guarantee_hour: 5)).contains("backdated")
  expect broken_by_saving("cora", 12, gala(guarantee_hour: 11).at(hour(12))).contains("backdated")
  expect broken_by_saving("cora", 12, gala().at(hour(20))).contains("backdated")
}

test "the later cutoffs are held as the first is" {
  for (at_hour, schedule) in [
    (20, Schedule { ..gala().schedule, count_closes_at: hour(25) }),
    (20, Schedule { ..gala().schedule, count_closes_at: hour(15) }),
    (15, Schedule { ..gala().schedule, count_closes_at: hour(15) }),
    (30, Schedule { ..gala().schedule, diets_close_at: hour(35) }),
    (25, Schedule { ..gala().schedule, diets_close_at: hour(25) }),
  ] {
    moved = gala().with_schedule(schedule, hour(12))
    expect broken_by_saving("cora", 12, moved) == ""
    expect broken_by_saving("cora", at_hour, moved.at(hour(at_hour))).contains("backdated")
  }
}

test "the rules hold to a saved stage when the clock is set back" {
  closed = gala().at(hour(30))
  for (user, event, rule) in [
    ("ann", gala().with_guests(party(80), hour(10)).at(hour(30)), "closed"),
    ("ann", gala().with_guests(party(90, 10), hour(10)).at(hour(30)), "closed"),
    ("cora", gala().with_staff(party(5), hour(10)).at(hour(30)), "closed"),
    ("cora", gala().at(hour(20)), "reopened"),
  ] {
    expect broken_by_replacing(closed, user, 0, event).contains(rule)
  }

  expect broken_after(closed, "cora", 0, state => state.events.remove("gala")).contains("removes")
}

test "each part of an event is changed by its own role" {
  for (user, event) in [
    ("bo", gala().with_guests(party(80), hour(0))),
    ("cora", gala().with_guests(party(80), hour(0))),
    ("ann", gala().with_staff(party(5), hour(0))),
    ("ann", gala(guarantee_hour: 15)),
  ] {
    expect broken_by_saving(user, 0, event).contains("role")
  }
}

test "no time is set after the year 9999, but an older event that has one still works" {
  year_10000 = Moment.from_seconds(253_402_300_800)
  last = Schedule { ..gala().schedule, starts_at: year_10000 - 1us }
  too_late = Schedule { ..last, starts_at: year_10000 }
  expect broken_by_saving("cora", 0, gala().with_schedule(last, hour(0))) == ""

  (moved, new) = (gala().with_schedule(too_late, hour(0)), banquet.book("Ball", too_late, hour(0)))
  expect broken_by_saving("cora", 0, moved).contains("9999")
  expect broken_by("cora", 0, state => state.events.put("new", Private("bo", new))).contains("9999")

  expect broken_by_replacing(moved, "ann", 10, moved.with_guests(party(80), hour(10))) == ""
  expect broken_by_replacing(moved, "cora", 0, gala()) == ""
}

test "no start is set in the past, but an event that has started still works" {
  sooner = gala().with_schedule(Schedule { ..gala().schedule, starts_at: hour(35) }, hour(0))
  expect broken_by_saving("cora", 34, sooner.at(hour(34))) == ""
  expect broken_by_saving("cora", each(35, 36, 50), sooner.at(hour(35))).contains("no start")
  expect broken_by_replacing(sooner, "cora", 50, sooner.at(hour(50))) == ""
}

// A pending request for two more standard meals.
fn cousins(part: Part = :guests) -> LateRequest {
  LateRequest { event: "gala", part, difference: change(2), reason: "Cousins", asked_at: hour(30) }
}

// The event has been saved as it was at `saved_hour`.
fn broken_by_asking(user: Str, asker: Str, request: LateRequest, saved_hour: Int = 30) -> Text {
  row = Private(asker, request)
  broken_after(gala().at(hour(saved_hour)), user, 30, state => state.requests.put("new", row))
}

test "a request starts pending, and comes from its part's role" {
  expect broken_by_asking("ann", "ann", cousins()) == ""
  expect broken_by_asking("cora", "cora", cousins(:staff)) == ""
  for (user, asker, request) in [
    ("bo", "bo", cousins()),
    ("cora", "cora", cousins()),
    ("cora", "ann", cousins()),
    ("ann", "bo", cousins()),
    ("ann", "ann", cousins(:staff)),
    ("ann", "ann", LateRequest { ..cousins(), asked_at: hour(29) }),
    ("ann", "ann", LateRequest { ..cousins(), status: :withdrawn, settled_at: hour(30) }),
  ] {
    expect broken_by_asking(user, asker, request).contains("starts pending")
  }
}

test "a request is for something that's saved as closed" {
  expect broken_by_asking("ann", "ann", cousins(), saved_hour: 20) == ""
  for (user, saved_hour, request) in [
    ("ann", 19, cousins()),
    ("ann", 29, LateRequest { ..cousins(), difference: change(-1, 1) }),
    ("ann", 30, LateRequest { ..cousins(), difference: change(0) }),
    ("cora", 29, cousins(:staff)),
    ("cora", 30, LateRequest { ..cousins(:staff), event: "nothing" }),
  ] {
    expect broken_by_asking(user, user, request, saved_hour).contains("saved as closed")
  }
}

// Ann's request is `saved` as "late", and her event has closed. The edit is made at hour 35.
fn broken_with_request(
  saved: LateRequest,
  user: Str,
  make_edit: fn(edit State) fails banquet.Refusal,
) -> Text {
  var before = state_with(gala().at(hour(30)))
  before.requests.put("late", Private("ann", saved))
  first_broken(before, user, 35, make_edit)
}

test "a request is never erased or reworded" {
  user = each("ann", "cora")
  expect broken_with_request(cousins(), user, state => state.requests.remove("late"))
    .contains("erased")
  for (asker, request) in [
    ("bo", cousins()),
    ("ann", cousins(:staff)),
    ("ann", LateRequest { ..cousins(), event: "ball" }),
    ("ann", LateRequest { ..cousins(), difference: change(1, 1) }),
    ("ann", LateRequest { ..cousins(), reason: "Aunts" }),
    ("ann", LateRequest { ..cousins(), asked_at: hour(31) }),
  ] {
    row = Private(asker, request)
    expect broken_with_request(cousins(), user, state => state.requests.put("late", row))
      .contains("reworded")
  }
}

fn decided(decision: late_request.Decision, at_hour: Int = 35) -> LateRequest {
  cousins().settled(decision, hour(at_hour)) else panic("it's pending")
}

fn broken_by_settling(saved: LateRequest, user: Str, request: LateRequest) -> Text {
  broken_with_request(saved, user, state => state.requests.put("late", Private("ann", request)))
}

test "a request that's settled never changes" {
  saved =
    decided(each(late_request.Decision.approve("dan"), :decline("dan"), :withdraw), at_hour: 31)
  for (user, request) in [
    ("cora", cousins()),
    ("cora", decided(:approve("cora"))),
    ("cora", decided(:decline("cora"))),
    ("ann", decided(:withdraw)),
  ] {
    expect broken_by_settling(saved, user, request).contains("never changes")
  }
}

test "a coordinator decides a request, or its host withdraws it" {
  expect broken_by_settling(cousins(), "cora", decided(:decline("cora"))) == ""
  expect broken_by_settling(cousins(), "ann", decided(:withdraw)) == ""
  for (user, request) in [
    ("ann", decided(:approve("ann"))),
    ("ann", decided(:decline("ann"))),
    ("cora", decided(:decline("dan"))),
    ("cora", decided(:decline("cora"), at_hour: 34)),
    ("cora", decided(:withdraw)),
    ("bo", decided(:withdraw)),
  ] {
    expect broken_by_settling(cousins(), user, request).contains("decides")
  }

  var before = state_with(closed_gala())
  before.requests.put("plate", Private("cora", cousins(:staff)))
  withdrawn = Private("cora", LateRequest { ..decided(:withdraw), part: :staff })
  expect first_broken(before, "cora", 35, state => state.requests.put("plate", withdrawn))
    .contains("decides")
}

fn closed_gala() -> Event { gala().at(hour(30)) }

// What approving `cousins()` adds to its event.
fn entry() -> LateChange {
  LateChange { request: "late", at: hour(35), part: :guests, difference: change(2) }
}

// Cora approves `cousins()`, and saves this event along with it.
fn broken_by_approving(event: Event) -> Text {
  broken_with_request(cousins(), "cora", state => {
    state.requests.put("late", Private("ann", decided(:approve("cora"))))
    state.events.put("gala", Private("ann", event))
  })
}

test "an event moves by exactly the late change that it gains" {
  expect broken_by_approving(closed_gala().with_late_change(entry())) == ""
  for event in [
    gala().with_guests(party(each(98, 101)), hour(10)).with_late_change(entry()),
    gala().with_guests(party(99, 1), hour(10)).with_late_change(entry()),
    gala().with_staff(party(1), hour(10)).with_late_change(entry()),
    closed_gala().with_late_change(entry()).with_late_change(entry()),
    closed_gala().with_late_change(LateChange { ..entry(), at: hour(34) }),
  ] {
    expect broken_by_approving(event).contains("exactly")
  }

  // Nor is an earlier one dropped or replaced.
  saved = closed_gala().with_late_change(LateChange { ..entry(), request: "earlier" })
  replaced = gala().with_guests(party(102), hour(10)).with_late_change(entry())
  expect broken_by_replacing(saved, "cora", 35, each(closed_gala(), replaced)).contains("exactly")
}

test "a late change is the request that's just been approved" {
  for added in [
    LateChange { ..entry(), request: "other" },
    LateChange { ..entry(), part: :staff },
    LateChange { ..entry(), difference: change(1, 1) },
  ] {
    expect broken_by_approving(closed_gala().with_late_change(added)).contains("just been approved")
  }

  changed = Private("ann", closed_gala().with_late_change(entry()))
  for saved in [cousins(), decided(:approve("cora")), decided(:decline("cora"))] {
    broken =
      broken_with_request(saved, each("ann", "cora"), state => state.events.put("gala", changed))
    expect broken.contains("just been approved")
  }

  for_ball = LateRequest { ..cousins(), event: "ball" }
  broken = broken_with_request(for_ball, "cora", state => {
    state.requests.put("late", Private("ann", LateRequest {
      ..decided(:approve("cora")),
      event: "ball",
    }))

    state.events.put("gala", changed)
  })

  expect broken.contains("just been approved")
}

test "an approval takes effect on its event" {
  expect broken_by_approving(closed_gala()).contains("takes effect")
}

test "an approval neither changes a guarantee nor reopens a cutoff" {
  expect broken_by_approving(gala().with_guests(party(98), hour(0)).with_late_change(entry()))
    .contains("guarantee")

  postponed =
    gala().with_schedule(Schedule { ..gala().schedule, diets_close_at: hour(38) }, hour(0))
  expect broken_by_approving(postponed.with_late_change(entry())).contains("reopened")
}

// The first rule that's broken by saving this text as a person's name, an event's and a reason.
fn broken_by_wording(text: Name) -> List<Text> {
  person = Person { name: text, role: :host, token_hash: none }
  event = Private("bo", banquet.book(text, gala().schedule, hour(0)))
  [
    broken_by("cora", 0, state => state.people.put("new", person)),
    broken_by("cora", 0, state => state.events.put("new", event)),
    broken_by_asking("ann", "ann", LateRequest { ..cousins(), reason: text }),
  ]
}

test "no new name or reason holds a control character" {
  expect broken_by_wording("Zoë ~\u{a0}李") == ["", "", ""]
  text = "a{Char(each(0x00, 0x1f, 0x7f, 0x9f))}"
  expect broken_by_wording(text).all(rule => rule.contains("control character"))

  renamed = Person { name: text, role: :host, token_hash: none }
  expect broken_by("cora", 0, state => state.people.put("bo", renamed))
    .contains("control character")
}
