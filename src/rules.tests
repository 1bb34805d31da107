// These tests break each rule in `State.rules` on purpose. The routes never do, so nothing else
// would notice if a rule were weakened.
import ./event { LateChange, Part }
import ./samples { change, hour, party }
import ./schedule { Schedule }

// An event with nobody in it, whose cutoffs are at this hour, and at hours 20 and 30.
fn empty_gala(guarantee_hour: Int = 10) -> Event {
  schedule = Schedule {
    guarantee_at: hour(guarantee_hour),
    count_closes_at: hour(20),
    diets_close_at: hour(30),
    starts_at: hour(40),
  }

  Event.book("Gala", schedule, hour(0))
}

// The same with 100 guests.
fn gala(guarantee_hour: Int = 10) -> Event {
  empty_gala(guarantee_hour).with_guests(party(100), hour(0))
}

fn closed_gala() -> Event { gala().at(hour(30)) }

// Ann and Bo are hosts. Ann has this event as "gala", and any request as "late".
fn stored(event: Event = gala(), request: LateRequest? = none) -> State {
  var state = State {}
  for host in ["ann", "bo"] {
    state.people.put(host, Person { name: host, role: :host, token_hash: none })
  }

  state.events.put("gala", Private("ann", event))
  if request is some(it) { state.requests.put("late", Private("ann", it)) }
  state
}

// One change to the store. Begin it with `by`, add its edits, and end with `is_allowed` or
// `breaks`.
type Attempt { user: Text, now: Moment, before: State, after: State }

// Cora is a coordinator, and anyone else is a host.
fn by(user: Str, at_hour: Int, before: State = stored()) -> Attempt {
  Attempt { user, now: hour(at_hour), before: copy before, after: copy before }
}

fn Attempt.put_person(self, id: Str, person: Person) -> Attempt {
  var attempt = copy self
  attempt.after.people.put(id, person)
  attempt
}

fn Attempt.put_event(self, event: Event, id: Str = "gala", host: Str = "ann") -> Attempt {
  var attempt = copy self
  attempt.after.events.put(id, Private(host, event))
  attempt
}

fn Attempt.put_request(self, request: LateRequest, asker: Str = "ann") -> Attempt {
  var attempt = copy self
  attempt.after.requests.put("late", Private(asker, request))
  attempt
}

fn Attempt.remove_person(self, id: Str) -> Attempt {
  var attempt = copy self
  attempt.after.people.remove(id)
  attempt
}

fn Attempt.remove_event(self) -> Attempt {
  var attempt = copy self
  attempt.after.events.remove("gala")
  attempt
}

fn Attempt.remove_request(self) -> Attempt {
  var attempt = copy self
  attempt.after.requests.remove("late")
  attempt
}

fn Attempt.first_broken_rule(self) -> Text? {
  role: Role = if @user == "cora" { :coordinator } else { :host }
  var tx = saved_state.fake_tx(@user, @now, role.rank)
  saved_state.run_rules(@before, @after, edit tx)
  tx.broken_rule.map(rule => "{rule.text()}")
}

fn Attempt.is_allowed(self) -> Bool { @first_broken_rule() is none }

// Whether the first rule that it breaks has these words in its name.
fn Attempt.breaks(self, words: Str) -> Bool {
  @first_broken_rule() is some(rule) and rule.contains(words)
}

test "only a coordinator changes people" {
  person = Person { name: "bo", role: :host, token_hash: "a new hash" }
  id = each("bo", "new")
  expect by("cora", 0).put_person(id, person).is_allowed()
  expect by("bo", 0).put_person(id, person).breaks("people")
  expect by("ann", 0).remove_person("bo").breaks("people")
}

test "a person is never deleted, and keeps their role" {
  cook = Person { name: "bo", role: :kitchen, token_hash: none }
  expect by("cora", 0).remove_person("bo").breaks("never deleted")
  expect by("cora", 0).put_person("bo", cook).breaks("keeps their role")
}

test "a coordinator books an event for a host, who keeps it" {
  expect by("cora", 0).put_event(empty_gala(), id: "new", host: "bo").is_allowed()
  for (user, at_hour, id, host) in [
    ("bo", 0, "new", "bo"),
    ("cora", 0, "new", "nobody"),
    ("cora", 10, "new", "bo"),
    ("cora", 0, "gala", "bo"),
  ] {
    expect by(user, at_hour).put_event(empty_gala(), id, host).breaks("books")
  }

  guaranteed = empty_gala().at(hour(10))
  expect by("cora", 0).put_event(guaranteed, id: "new", host: "bo").breaks("books")
}

test "a new event has no guests" {
  with_one = empty_gala().with_guests(party(1), hour(0))
  expect by("cora", 0).put_event(with_one, id: "new", host: "bo").breaks("no guests")
}

test "only a coordinator removes an event, and only an open one" {
  expect by("cora", 9).remove_event().is_allowed()
  expect by("cora", 10).remove_event().breaks("removes")
  expect by("ann", 9).remove_event().breaks("removes")
}

test "an event keeps its name" {
  renamed = Event.book("Ball", gala().schedule, hour(0)).with_guests(party(100), hour(0))
  expect by(each("ann", "cora"), 0).put_event(renamed).breaks("its name")
}

test "the guarantee is the count at the first cutoff" {
  expect by("ann", 10).put_event(gala().with_guests(party(80), hour(10))).is_allowed()

  backdated = gala().with_guests(party(80), hour(9)).at(hour(10))
  expect by("ann", 10).put_event(backdated).breaks("guarantee")
  expect by("ann", 9).put_event(gala().at(hour(10))).breaks("guarantee")
}

test "a guarantee that's saved is never lowered, raised or erased" {
  saved = gala().at(hour(10))
  ann = by("ann", each(5, 15), stored(saved))
  expect ann.put_event(saved.with_guests(party(80), hour(15))).is_allowed()

  rewritten = gala().with_guests(party(each(80, 120)), hour(0)).at(hour(10))
  expect ann.put_event(rewritten).breaks("guarantee")
  expect ann.put_event(gala()).breaks("guarantee")
}

test "a closed count or meal doesn't change" {
  for (user, at_hour, event) in [
    ("ann", 20, gala().with_guests(party(80), hour(19))),
    ("ann", 30, gala().with_guests(party(90, 10), hour(29))),
    ("cora", 30, gala().with_staff(party(5), hour(29))),
  ] {
    expect by(user, at_hour - 1).put_event(event).is_allowed()
    expect by(user, at_hour).put_event(event.at(hour(at_hour))).breaks("closed")
  }
}

test "a cutoff is never backdated or reopened" {
  expect by("cora", 5).put_event(gala(guarantee_hour: 6)).is_allowed()
  expect by("cora", 5).put_event(gala(guarantee_hour: 5)).breaks("backdated")
  expect by("cora", 12).put_event(gala(guarantee_hour: 11).at(hour(12))).breaks("backdated")
  expect by("cora", 12).put_event(gala().at(hour(20))).breaks("backdated")
}

test "the later cutoffs are held as the first is" {
  for (at_hour, schedule) in [
    (20, Schedule { ..gala().schedule, count_closes_at: hour(25) }),
    (20, Schedule { ..gala().schedule, count_closes_at: hour(15) }),
    (15, Schedule { ..gala().schedule, count_closes_at: hour(15) }),
    (30, Schedule { ..gala().schedule, diets_close_at: hour(35) }),
    (25, Schedule { ..gala().schedule, diets_close_at: hour(25) }),
  ] {
    moved = gala().with_schedule(schedule, hour(12))
    expect by("cora", 12).put_event(moved).is_allowed()
    expect by("cora", at_hour).put_event(moved.at(hour(at_hour))).breaks("backdated")
  }
}

test "the rules hold to a saved stage when the clock is set back" {
  closed = stored(closed_gala())
  for (user, event, rule) in [
    ("ann", gala().with_guests(party(80), hour(10)).at(hour(30)), "closed"),
    ("ann", gala().with_guests(party(90, 10), hour(10)).at(hour(30)), "closed"),
    ("cora", gala().with_staff(party(5), hour(10)).at(hour(30)), "closed"),
    ("cora", gala().at(hour(20)), "reopened"),
  ] {
    expect by(user, 0, closed).put_event(event).breaks(rule)
  }

  expect by("cora", 0, closed).remove_event().breaks("removes")
}

test "each part of an event is changed by its own role" {
  for (user, event) in [
    ("bo", gala().with_guests(party(80), hour(0))),
    ("cora", gala().with_guests(party(80), hour(0))),
    ("ann", gala().with_staff(party(5), hour(0))),
    ("ann", gala(guarantee_hour: 15)),
  ] {
    expect by(user, 0).put_event(event).breaks("role")
  }
}

test "no time is set after the year 9999, but an older event that has one still works" {
  year_10000 = Moment.from_seconds(253_402_300_800)
  last = Schedule { ..gala().schedule, starts_at: year_10000 - 1us }
  too_late = Schedule { ..last, starts_at: year_10000 }
  expect by("cora", 0).put_event(gala().with_schedule(last, hour(0))).is_allowed()

  (moved, new) = (gala().with_schedule(too_late, hour(0)), Event.book("Ball", too_late, hour(0)))
  expect by("cora", 0).put_event(moved).breaks("9999")
  expect by("cora", 0).put_event(new, id: "new", host: "bo").breaks("9999")

  expect by("ann", 10, stored(moved)).put_event(moved.with_guests(party(80), hour(10))).is_allowed()
  expect by("cora", 0, stored(moved)).put_event(gala()).is_allowed()
}

test "no start is set in the past, but an event that has started still works" {
  sooner = gala().with_schedule(Schedule { ..gala().schedule, starts_at: hour(35) }, hour(0))
  expect by("cora", 34).put_event(sooner.at(hour(34))).is_allowed()
  expect by("cora", each(35, 36, 50)).put_event(sooner.at(hour(35))).breaks("no start")
  expect by("cora", 50, stored(sooner)).put_event(sooner.at(hour(50))).is_allowed()
}

// A pending request for two more standard meals.
fn cousins(part: Part = :guests) -> LateRequest {
  LateRequest { event: "gala", part, difference: change(2), reason: "Cousins", asked_at: hour(30) }
}

test "a request starts pending, and comes from its part's role" {
  closed = stored(closed_gala())
  expect by("ann", 30, closed).put_request(cousins()).is_allowed()
  expect by("cora", 30, closed).put_request(cousins(:staff), "cora").is_allowed()
  for (user, asker, request) in [
    ("bo", "bo", cousins()),
    ("cora", "cora", cousins()),
    ("cora", "ann", cousins()),
    ("ann", "bo", cousins()),
    ("ann", "ann", cousins(:staff)),
    ("ann", "ann", LateRequest { ..cousins(), asked_at: hour(29) }),
    ("ann", "ann", LateRequest { ..cousins(), status: :withdrawn, settled_at: hour(30) }),
  ] {
    expect by(user, 30, closed).put_request(request, asker).breaks("starts pending")
  }
}

test "a request is for something that's saved as closed" {
  expect by("ann", 30, stored(gala().at(hour(20)))).put_request(cousins()).is_allowed()
  for (user, saved_hour, request) in [
    ("ann", 19, cousins()),
    ("ann", 29, LateRequest { ..cousins(), difference: change(-1, 1) }),
    ("ann", 30, LateRequest { ..cousins(), difference: change(0) }),
    ("cora", 29, cousins(:staff)),
    ("cora", 30, LateRequest { ..cousins(:staff), event: "nothing" }),
  ] {
    before = stored(gala().at(hour(saved_hour)))
    expect by(user, 30, before).put_request(request, user).breaks("saved as closed")
  }
}

test "a request is never erased or reworded" {
  pending = stored(closed_gala(), cousins())
  user = each("ann", "cora")
  expect by(user, 35, pending).remove_request().breaks("erased")
  for (asker, request) in [
    ("bo", cousins()),
    ("ann", cousins(:staff)),
    ("ann", LateRequest { ..cousins(), event: "ball" }),
    ("ann", LateRequest { ..cousins(), difference: change(1, 1) }),
    ("ann", LateRequest { ..cousins(), reason: "Aunts" }),
    ("ann", LateRequest { ..cousins(), asked_at: hour(31) }),
  ] {
    expect by(user, 35, pending).put_request(request, asker).breaks("reworded")
  }
}

fn decided(decision: late_request.Decision, at_hour: Int = 35) -> LateRequest {
  cousins().settled(decision, hour(at_hour)) else panic("it's pending")
}

test "a request that's settled never changes" {
  saved =
    decided(each(late_request.Decision.approve("dan"), :decline("dan"), :withdraw), at_hour: 31)
  for (user, request) in [
    ("cora", cousins()),
    ("cora", decided(:approve("cora"))),
    ("cora", decided(:decline("cora"))),
    ("ann", decided(:withdraw)),
  ] {
    expect by(user, 35, stored(closed_gala(), saved)).put_request(request).breaks("never changes")
  }
}

test "a coordinator decides a request, or its host withdraws it" {
  pending = stored(closed_gala(), cousins())
  expect by("cora", 35, pending).put_request(decided(:decline("cora"))).is_allowed()
  expect by("ann", 35, pending).put_request(decided(:withdraw)).is_allowed()
  for (user, request) in [
    ("ann", decided(:approve("ann"))),
    ("ann", decided(:decline("ann"))),
    ("cora", decided(:decline("dan"))),
    ("cora", decided(:decline("cora"), at_hour: 34)),
    ("cora", decided(:withdraw)),
    ("bo", decided(:withdraw)),
  ] {
    expect by(user, 35, pending).put_request(request).breaks("decides")
  }

  // Nor does a coordinator withdraw their own.
  var before = stored(closed_gala())
  before.requests.put("late", Private("cora", cousins(:staff)))
  withdrawn = LateRequest { ..decided(:withdraw), part: :staff }
  expect by("cora", 35, before).put_request(withdrawn, "cora").breaks("decides")
}

// What approving `cousins()` adds to its event.
fn entry() -> LateChange {
  LateChange { request: "late", at: hour(35), part: :guests, difference: change(2) }
}

// Cora approves this request, which was pending, and saves this event along with it.
fn approval(event: Event, request: LateRequest = cousins()) -> Attempt {
  approved = LateRequest { ..request, status: :approved, settled_at: hour(35), settled_by: "cora" }
  by("cora", 35, stored(closed_gala(), request)).put_request(approved).put_event(event)
}

test "an event moves by exactly the late change that it gains" {
  expect approval(closed_gala().with_late_change(entry())).is_allowed()
  for event in [
    gala().with_guests(party(each(98, 101)), hour(10)).with_late_change(entry()),
    gala().with_guests(party(99, 1), hour(10)).with_late_change(entry()),
    gala().with_staff(party(1), hour(10)).with_late_change(entry()),
    closed_gala().with_late_change(entry()).with_late_change(entry()),
    closed_gala().with_late_change(LateChange { ..entry(), at: hour(34) }),
  ] {
    expect approval(event).breaks("exactly")
  }

  // Nor is an earlier one dropped or replaced.
  saved = closed_gala().with_late_change(LateChange { ..entry(), request: "earlier" })
  replaced = gala().with_guests(party(102), hour(10)).with_late_change(entry())
  expect by("cora", 35, stored(saved)).put_event(each(closed_gala(), replaced)).breaks("exactly")
}

test "a late change is the request that's just been approved" {
  for added in [
    LateChange { ..entry(), request: "other" },
    LateChange { ..entry(), part: :staff },
    LateChange { ..entry(), difference: change(1, 1) },
  ] {
    expect approval(closed_gala().with_late_change(added)).breaks("just been approved")
  }

  changed = closed_gala().with_late_change(entry())
  for saved in [cousins(), decided(:approve("cora")), decided(:decline("cora"))] {
    attempt = by(each("ann", "cora"), 35, stored(closed_gala(), saved))
    expect attempt.put_event(changed).breaks("just been approved")
  }

  for_ball = LateRequest { ..cousins(), event: "ball" }
  expect approval(changed, for_ball).breaks("just been approved")
}

test "an approval takes effect on its event" {
  expect approval(closed_gala()).breaks("takes effect")
}

test "an approval neither changes a guarantee nor reopens a cutoff" {
  expect approval(gala().with_guests(party(98), hour(0)).with_late_change(entry()))
    .breaks("guarantee")

  postponed =
    gala().with_schedule(Schedule { ..gala().schedule, diets_close_at: hour(38) }, hour(0))
  expect approval(postponed.with_late_change(entry())).breaks("reopened")
}

// Saves this text as a person's name, an event's and a reason.
fn namings(text: Name) -> List<Attempt> {
  [
    by("cora", 0).put_person("new", Person { name: text, role: :host, token_hash: none }),
    by("cora", 0).put_event(Event.book(text, gala().schedule, hour(0)), id: "new", host: "bo"),
    by("ann", 30, stored(closed_gala())).put_request(LateRequest { ..cousins(), reason: text }),
  ]
}

test "no new name or reason holds a control character" {
  expect namings("Zoë ~\u{a0}李").all(it => it.is_allowed())
  text = "a{Char(each(0x00, 0x1f, 0x7f, 0x9f))}"
  expect namings(text).all(it => it.breaks("control character"))

  renamed = Person { name: text, role: :host, token_hash: none }
  expect by("cora", 0).put_person("bo", renamed).breaks("control character")
}
