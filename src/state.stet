// The stored data, and the rules that every change to it has to pass. Each change is synced to disk
// before its response is sent.
import error
import time
import server/private_rows { Private }
import server/saved_state { Tx }
import server/store
import ./event { Event }
import ./late_request { LateRequest }
import ./name { Name }
import ./promises { Change }
import ./role { Role }

// A host or a member of the kitchen staff. Coordinators come from a setting, and aren't stored.
pub data Person { name: Name, role: Role, token_hash: Text? } where role is not :coordinator

pub data PersonIndexes { token_hash: store.Index<Text> }

PersonIndexes is store.Indexes<Text, Person> {
  fn add_keys(edit self, _id: Text, person: Person) {
    if person.token_hash is some(hash) { @token_hash.add_unique(hash) }
  }
}

pub data EventIndexes {
  start: store.Index<Moment>,
  host_and_start: store.Index<(Text, Moment)>,
  next_cutoff: store.Due,
}

EventIndexes is store.Indexes<Text, Private<Event>> {
  fn add_keys(edit self, _id: Text, stored: Private<Event>) {
    starts_at = stored.read_for_index(@start).schedule.starts_at
    @start.add(starts_at)
    @host_and_start.add((stored.owner, starts_at))
    @next_cutoff.add(stored.read_for_index(@next_cutoff).next_cutoff())
  }
}

pub data RequestIndexes {
  event: store.Index<Text>,
  event_and_part: store.Index<(Text, Text)>,
  asker: store.Index<Text>,
  status: store.Index<Text>,
}

RequestIndexes is store.Indexes<Text, Private<LateRequest>> {
  fn add_keys(edit self, _id: Text, stored: Private<LateRequest>) {
    request = stored.read_for_index(@event)
    @event.add(request.event)
    @event_and_part.add((request.event, request.part.name))
    @asker.add(stored.owner)
    @status.add(request.status.name)
  }
}

// An event's owner is its host, and a request's is whoever asked. Only access.stet and this module
// can look inside them.
pub type State {
  pub people: store.Table<Text, Person, store.InMemory, PersonIndexes> = store.Table(),
  pub events: store.Table<Text, Private<Event>, store.InMemory, EventIndexes> = store.Table(),
  pub requests: store.Table<Text, Private<LateRequest>, store.InMemory, RequestIndexes> =
    store.Table(),
}

pub State is store.Tables

pub const database = saved_state.Database<State>.new()

// Saves an event's new stage as a cutoff passes. Revisions don't wait for this, since each checks
// the time itself. But reads show only what's saved, so that a guarantee which anyone has seen is
// final, even if an earlier revision was still being saved or the clock is later set back.
pub fn State.pass_cutoffs(edit self, edit tx: Tx, id: Str) {
  // A full disk mustn't leave a cutoff unsaved.
  claim Tx.allow_when_full called

  tx.allow_when_full()
  stored = @events.get(id) else panic("an event that's due is there")
  @events.put(id, Private(stored.owner, open(stored).at(tx.now)))
}

pub State is saved_state.Stored {
  // A token may be revoked while a request that used it is still running.
  fn check_caller(self, user: saved_state.AppUser, _now: Moment) {
    hash = user.key_hash else return
    if @people.get(user.id)?.token_hash != some(hash) { fail error.new(401, code: "token_revoked") }
  }

  fn rules(before: State, after: State, edit tx: Tx) {
    State { people, events, requests } = after  // A new table won't compile until it's listed here.
    by_coordinator = tx.role == Role.coordinator.rank

    people_managed = people.all_changes(before.people, (_, _, _) => by_coordinator)
    kept_people = tx.keeps_rule("only a coordinator changes people", people_managed)
    proved require kept_people

    // So an event's host is always there, and is always a host.
    people_stay = people.all_changes(before.people, (_, old_row, new_row) => {
      was = old_row else return true
      new_row?.role == was.role
    })

    kept_on = tx.keeps_rule("a person is never deleted, and keeps their role", people_stay)
    proved require kept_on

    booked_properly = events.all_changes(before.events, (_, old_row, new_row) => {
      row = new_row else return true
      if old_row is some(was) { return row.owner == was.owner }
      event = open(row)
      by_coordinator
        and people.get(row.owner)?.role == Role.host
        and event.stage is :open
        and event.schedule.guarantee_at > tx.now
    })

    kept_booking =
      tx.keeps_rule("a coordinator books an event for a host, who keeps it", booked_properly)
    proved require kept_booking

    // Guests who came with a booking could become the guarantee, though the host never sent them.
    booked_empty = events.all_changes(before.events, (_, old_row, new_row) => {
      (none, some(row)) = (old_row, new_row) else return true
      open(row).guests.count == 0
    })

    kept_empty = tx.keeps_rule("a new event has no guests", booked_empty)
    proved require kept_empty

    removed_in_time = events.all_changes(before.events, (_, old_row, new_row) => {
      (some(was), none) = (old_row, new_row) else return true
      event = open(was)
      by_coordinator and event.guarantee is none and tx.now < event.schedule.guarantee_at
    })

    kept_removal =
      tx.keeps_rule("only a coordinator removes an event, and only an open one", removed_in_time)
    proved require kept_removal

    name_holds = all_revisions(before, after, tx.now, (_, it) => it.keeps_name())
    kept_name = tx.keeps_rule("an event keeps its name", name_holds)
    proved require kept_name

    guarantee_holds = all_revisions(before, after, tx.now, (_, it) => it.keeps_guarantee())
    kept_guarantee =
      tx.keeps_rule("the guarantee is the count at the first cutoff", guarantee_holds)
    proved require kept_guarantee

    closed_holds = all_revisions(before, after, tx.now, (_, it) => it.keeps_what_is_closed())
    kept_closed = tx.keeps_rule("what's closed moves only by a late change", closed_holds)
    proved require kept_closed

    cutoffs_hold = all_revisions(before, after, tx.now, (_, it) => it.keeps_cutoffs())
    kept_cutoffs = tx.keeps_rule("a cutoff is never backdated or reopened", cutoffs_hold)
    proved require kept_cutoffs

    roles_hold = all_revisions(before, after, tx.now, (host, it) => {
      it.keeps_to_roles(by_host: tx.user_id == host, by_coordinator)
    })

    kept_roles = tx.keeps_rule("each part of an event is changed by its own role", roles_hold)
    proved require kept_roles

    // RFC 3339 has no later years, and one time that a client can't parse spoils a whole list. A
    // start is its event's last time. An older row may keep a later one until its schedule changes.
    times_fit = events.all_new_values(
      before.events,
      row => open(row).schedule,
      schedule => schedule.starts_at.ms() <= time.max_millis,
    )

    kept_times = tx.keeps_rule("no time is set after the year 9999", times_fit)
    proved require kept_times

    // A banquet whose start was backdated would leave the kitchen's list without being served.
    starts_ahead = events.all_new_values(
      before.events,
      row => open(row).schedule.starts_at,
      starts_at => starts_at > tx.now,
    )

    kept_starts = tx.keeps_rule("no start is set in the past", starts_ahead)
    proved require kept_starts

    asked_properly = requests.all_changes(before.requests, (_, old_row, new_row) => {
      (none, some(row)) = (old_row, new_row) else return true
      request = open(row)
      may_ask = match request.part {
        :guests => events.get(request.event) is some(event) and event.owner == tx.user_id
        :staff => by_coordinator
      }

      may_ask
        and row.owner == tx.user_id
        and request.status is :pending
        and request.asked_at == tx.now
    })

    kept_asking =
      tx.keeps_rule("a request starts pending, and comes from its part's role", asked_properly)
    proved require kept_asking

    // So a request's event has its guarantee, and can't be removed.
    asked_late = requests.all_changes(before.requests, (_, old_row, new_row) => {
      (none, some(row)) = (old_row, new_row) else return true
      request = open(row)
      events.get(request.event) is some(event) and promises.is_late(request, open(event))
    })

    kept_late = tx.keeps_rule("a request is for something that's saved as closed", asked_late)
    proved require kept_late

    requests_stay = requests.all_changes(before.requests, (_, old_row, new_row) => {
      was = old_row else return true
      new_row is some(row)
        and row.owner == was.owner
        and promises.keeps_wording(open(was), open(row))
    })

    kept_requests = tx.keeps_rule("a request is never erased or reworded", requests_stay)
    proved require kept_requests

    settled_once = requests.all_old_rows(before.requests, row => open(row).status is :pending)
    kept_settled = tx.keeps_rule("a request that's settled never changes", settled_once)
    proved require kept_settled

    settled_properly = requests.all_changes(before.requests, (_, old_row, new_row) => {
      (some(_), some(row)) = (old_row, new_row) else return true
      request = open(row)
      may_settle = match request.status {
        :approved | :declined => by_coordinator and request.settled_by == tx.user_id
        :withdrawn => tx.role == Role.host.rank and row.owner == tx.user_id
        :pending => false
      }

      may_settle and request.settled_at == tx.now
    })

    kept_settling =
      tx.keeps_rule("a coordinator decides a request, or its host withdraws it", settled_properly)
    proved require kept_settling

    exactness_holds = all_revisions(before, after, tx.now, (_, it) => it.follows_its_late_change())
    kept_exact =
      tx.keeps_rule("an event moves by exactly the late change that it gains", exactness_holds)
    proved require kept_exact

    // The request was pending until this change, so it can't be used twice.
    changes_approved = events.all_changes(before.events, (id, old_row, new_row) => {
      event = open(new_row else return true)
      was = old_row else return event.late_changes.is_empty()
      if event.late_changes == open(was).late_changes { return true }

      added = event.late_changes.last() else return false
      asked = open(before.requests.get(added.request) else return false)
      settled = open(requests.get(added.request) else return false)
      asked.status is :pending
        and settled.status is :approved
        and (asked.event == id
          and asked.part == added.part
          and asked.difference == added.difference)
    })

    kept_approved =
      tx.keeps_rule("a late change is the request that's just been approved", changes_approved)
    proved require kept_approved

    approvals_applied = requests.all_changes(before.requests, (id, _, new_row) => {
      request = open(new_row else return true)
      if request.status is not :approved { return true }

      earlier = open(before.events.get(request.event) else return false).late_changes
      latest = open(events.get(request.event) else return false).late_changes
      latest.size > earlier.size and latest.last() is some(added) and added.request == id
    })

    kept_applied = tx.keeps_rule("an approval takes effect on its event", approvals_applied)
    proved require kept_applied

    // Printing one could take over a reader's terminal. An older row may have one, and keeps it.
    text_is_plain = people.all_new_values(before.people, row => row.name, it => is_plain(it))
      and events.all_new_values(before.events, row => open(row).name, it => is_plain(it))
      and requests.all_new_values(before.requests, row => open(row).reason, it => is_plain(it))

    kept_plain = tx.keeps_rule("no new name or reason holds a control character", text_is_plain)
    proved require kept_plain
  }
}

fn is_plain(text: Str) -> Bool { not text.has_controls() }

// Whether `rule` holds for each event that was edited. It's also given the event's host.
fn all_revisions(before: State, after: State, now: Moment, rule: fn(Str, Change) -> Bool) -> Bool {
  after.events.all_changes(before.events, (_, old_row, new_row) => {
    (some(was), some(row)) = (old_row, new_row) else return true
    rule(was.owner, Change { before: open(was), after: open(row), now })
  })
}

// The event in a row, for claims. Code has to ask access.stet.
pub spec fn event_in(stored: Private<Event>) -> Event { open(stored) }

pub spec fn request_in(stored: Private<LateRequest>) -> LateRequest { open(stored) }

fn open<T: Copy + Owned>(stored: Private<T>) -> T {
  stored.read(private_rows.read_as(stored.owner)) else panic("an owner can read their row")
}
