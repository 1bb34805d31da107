// What every change to the stored data has to keep true, whichever route or job makes it. The rules
// come first, and then the function that tests each.
//
// Each rule takes two lines. `keeps_rule` guards every write as it runs. `proved require` never
// runs, and has the rule proved. Don't move the pair into a helper, since a failed proof would then
// not say which rule it was, and `stet review` wouldn't stop at a rule that's dropped.
part of state

fn rules_for_people(write: Write, edit tx: Tx) {
  var kept = tx.keeps_rule("only a coordinator changes people", write.people_managed())
  proved require kept

  kept = tx.keeps_rule("a person is never deleted, and keeps their role", write.people_stay())
  proved require kept
}

fn rules_for_events(write: Write, edit tx: Tx) {
  var kept =
    tx.keeps_rule("a coordinator books an event for a host, who keeps it", write.booked_properly())
  proved require kept

  kept = tx.keeps_rule("a new event has no guests", write.booked_empty())
  proved require kept

  kept = tx.keeps_rule(
    "only a coordinator removes an event, and only an open one",
    write.removed_in_time(),
  )
  proved require kept

  kept = tx.keeps_rule("an event keeps its name", write.keeps_event_names())
  proved require kept

  kept = tx.keeps_rule("the guarantee is the count at the first cutoff", write.keeps_guarantees())
  proved require kept

  kept = tx.keeps_rule("what's closed moves only by a late change", write.keeps_what_is_closed())
  proved require kept

  kept = tx.keeps_rule("a cutoff is never backdated or reopened", write.keeps_cutoffs())
  proved require kept

  kept = tx.keeps_rule("each part of an event is changed by its own role", write.keeps_to_roles())
  proved require kept

  kept = tx.keeps_rule("no time is set after the year 9999", write.times_fit())
  proved require kept

  kept = tx.keeps_rule("no start is set in the past", write.starts_ahead())
  proved require kept
}

fn rules_for_requests(write: Write, edit tx: Tx) {
  var kept = tx.keeps_rule(
    "a request starts pending, and comes from its part's role",
    write.asked_properly(),
  )
  proved require kept

  kept = tx.keeps_rule("a request is for something that's saved as closed", write.asked_late())
  proved require kept

  kept = tx.keeps_rule("a request is never erased or reworded", write.requests_stay())
  proved require kept

  kept = tx.keeps_rule("a request that's settled never changes", write.settled_once())
  proved require kept

  kept = tx.keeps_rule(
    "a coordinator decides a request, or its host withdraws it",
    write.settled_properly(),
  )
  proved require kept
}

// These tie a request that's approved to the late change that its event gains.
fn rules_for_approvals(write: Write, edit tx: Tx) {
  var kept =
    tx.keeps_rule("an event moves by exactly the late change that it gains", write.moves_exactly())
  proved require kept

  kept = tx.keeps_rule(
    "a late change is the request that's just been approved",
    write.changes_approved(),
  )
  proved require kept

  kept = tx.keeps_rule("an approval takes effect on its event", write.approvals_applied())
  proved require kept
}

// One change to the store, with when it's made and who it's for.
data Write { before: read State, after: read State, now: Moment, user_id: Text, rank: Int }

fn Write.by_coordinator(self) -> Bool { @rank == Role.coordinator.rank }

fn Write.people_managed(self) -> Bool {
  @after.people.all_changes(@before.people, (_, _, _) => @by_coordinator())
}

// So an event's host is always there, and is always a host.
fn Write.people_stay(self) -> Bool {
  @after.people.all_changes(@before.people, (_, old_row, new_row) => {
    was = old_row else return true
    new_row?.role == was.role
  })
}

fn Write.booked_properly(self) -> Bool {
  @after.events.all_changes(@before.events, (_, old_row, new_row) => {
    row = new_row else return true
    if old_row is some(was) { return row.owner == was.owner }
    event = open(row)
    @by_coordinator()
      and @after.people.get(row.owner)?.role == Role.host
      and event.stage is :open
      and event.schedule.guarantee_at > @now
  })
}

// Guests who came with a booking could become the guarantee, though the host never sent them.
fn Write.booked_empty(self) -> Bool {
  @after.events.all_changes(@before.events, (_, old_row, new_row) => {
    (none, some(row)) = (old_row, new_row) else return true
    open(row).guests.count == 0
  })
}

fn Write.removed_in_time(self) -> Bool {
  @after.events.all_changes(@before.events, (_, old_row, new_row) => {
    (some(was), none) = (old_row, new_row) else return true
    event = open(was)
    @by_coordinator() and event.guarantee is none and @now < event.schedule.guarantee_at
  })
}

// Whether `rule` holds for each event that was edited. It's also given the event's host.
fn Write.all_revisions(self, rule: fn(Str, Change) -> Bool) -> Bool {
  @after.events.all_changes(@before.events, (_, old_row, new_row) => {
    (some(was), some(row)) = (old_row, new_row) else return true
    rule(was.owner, Change { before: open(was), after: open(row), now: @now })
  })
}

fn Write.keeps_event_names(self) -> Bool { @all_revisions((_, it) => it.keeps_name()) }
fn Write.keeps_guarantees(self) -> Bool { @all_revisions((_, it) => it.keeps_guarantee()) }
fn Write.keeps_what_is_closed(self) -> Bool { @all_revisions((_, it) => it.keeps_what_is_closed()) }
fn Write.keeps_cutoffs(self) -> Bool { @all_revisions((_, it) => it.keeps_cutoffs()) }

fn Write.keeps_to_roles(self) -> Bool {
  @all_revisions((host, it) => it.keeps_to_roles(by_host: @user_id == host, @by_coordinator()))
}

// RFC 3339 has no later years, and one time that a client can't parse spoils a whole list. A start
// is its event's last time. An older row may keep a later one until its schedule changes.
fn Write.times_fit(self) -> Bool {
  @after.events.all_new_values(
    @before.events,
    row => open(row).schedule,
    schedule => schedule.starts_at.ms() <= time.max_millis,
  )
}

// A banquet whose start was backdated would leave the kitchen's list without being served. One
// that stays where it is may have gone by.
fn Write.starts_ahead(self) -> Bool {
  @after.events.all_changes(@before.events, (_, old_row, new_row) => {
    starts_at = open(new_row else return true).schedule.starts_at
    starts_at > @now or (old_row is some(was) and open(was).schedule.starts_at == starts_at)
  })
}

fn Write.asked_properly(self) -> Bool {
  @after.requests.all_changes(@before.requests, (_, old_row, new_row) => {
    (none, some(row)) = (old_row, new_row) else return true
    request = open(row)
    may_ask = match request.part {
      :guests => @after.events.get(request.event) is some(event) and event.owner == @user_id
      :staff => @by_coordinator()
    }

    may_ask and row.owner == @user_id and request.status is :pending and request.asked_at == @now
  })
}

// So a request's event has its guarantee, and can't be removed.
fn Write.asked_late(self) -> Bool {
  @after.requests.all_changes(@before.requests, (_, old_row, new_row) => {
    (none, some(row)) = (old_row, new_row) else return true
    request = open(row)
    @after.events.get(request.event) is some(event) and promises.is_late(request, open(event))
  })
}

fn Write.requests_stay(self) -> Bool {
  @after.requests.all_changes(@before.requests, (_, old_row, new_row) => {
    was = old_row else return true
    new_row is some(row) and row.owner == was.owner and promises.keeps_wording(open(was), open(row))
  })
}

fn Write.settled_once(self) -> Bool {
  @after.requests.all_old_rows(@before.requests, row => open(row).status is :pending)
}

fn Write.settled_properly(self) -> Bool {
  @after.requests.all_changes(@before.requests, (_, old_row, new_row) => {
    (some(_), some(row)) = (old_row, new_row) else return true
    request = open(row)
    may_settle = match request.status {
      :approved | :declined => @by_coordinator() and request.settled_by == @user_id
      :withdrawn => @rank == Role.host.rank and row.owner == @user_id
      :pending => false
    }

    may_settle and request.settled_at == @now
  })
}

fn Write.moves_exactly(self) -> Bool { @all_revisions((_, it) => it.follows_its_late_change()) }

// The request was pending until this change, so it can't be used twice.
fn Write.changes_approved(self) -> Bool {
  @after.events.all_changes(@before.events, (id, old_row, new_row) => {
    event = open(new_row else return true)
    was = old_row else return event.late_changes.is_empty()
    if event.late_changes == open(was).late_changes { return true }

    added = event.late_changes.last() else return false
    asked = open(@before.requests.get(added.request) else return false)
    settled = open(@after.requests.get(added.request) else return false)
    asked.status is :pending
      and settled.status is :approved
      and (asked.event == id and asked.part == added.part and asked.difference == added.difference)
  })
}

fn Write.approvals_applied(self) -> Bool {
  @after.requests.all_changes(@before.requests, (id, _, new_row) => {
    request = open(new_row else return true)
    if request.status is not :approved { return true }

    earlier = open(@before.events.get(request.event) else return false).late_changes
    latest = open(@after.events.get(request.event) else return false).late_changes
    latest.size > earlier.size and latest.last() is some(added) and added.request == id
  })
}

// Printing a control character could take over a reader's terminal. An older row may have one, and
// keeps it.
fn Write.text_is_plain(self) -> Bool {
  @after.people.all_new_values(@before.people, row => row.name, it => is_plain(it))
    and @after.events.all_new_values(@before.events, row => open(row).name, it => is_plain(it))
    and @after.requests.all_new_values(
      @before.requests,
      row => open(row).reason,
      it => is_plain(it),
    )
}

fn is_plain(text: Str) -> Bool { not text.has_controls() }
