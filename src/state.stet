// The stored data. Each change to it has to pass the rules in rules.stet, and is synced to disk
// before its response is sent.
part rules

import error
import time
import server/private_rows { Private }
import server/saved_state { Tx }
import server/store
import ./event { Event }
import ./late_request { LateRequest }
import ./name { Name }
import ./promises { Change }
import ./role { Role }

// A host or a member of the kitchen staff. Coordinators come from a setting, and aren't stored.
pub data Person { name: Name, role: Role, token_hash: Text? } where role is not :coordinator

pub data PersonIndexes { token_hash: store.Index<Text> }

PersonIndexes is store.Indexes<Text, Person> {
  fn add_keys(edit self, _id: Text, person: Person) {
    if person.token_hash is some(hash) { @token_hash.add_unique(hash) }
  }
}

pub data EventIndexes {
  start: store.Index<Moment>,
  host_and_start: store.Index<(Text, Moment)>,
  next_cutoff: store.Due,
}

EventIndexes is store.Indexes<Text, Private<Event>> {
  fn add_keys(edit self, _id: Text, stored: Private<Event>) {
    starts_at = stored.read_for_index(@start).schedule.starts_at
    @start.add(starts_at)
    @host_and_start.add((stored.owner, starts_at))
    @next_cutoff.add(stored.read_for_index(@next_cutoff).next_cutoff())
  }
}

pub data RequestIndexes {
  event: store.Index<Text>,
  event_and_part: store.Index<(Text, Text)>,
  asker: store.Index<Text>,
  status: store.Index<Text>,
}

RequestIndexes is store.Indexes<Text, Private<LateRequest>> {
  fn add_keys(edit self, _id: Text, stored: Private<LateRequest>) {
    request = stored.read_for_index(@event)
    @event.add(request.event)
    @event_and_part.add((request.event, request.part.name))
    @asker.add(stored.owner)
    @status.add(request.status.name)
  }
}

// An event's owner is its host, and a request's is whoever asked. Only access.stet and this module
// can look inside them.
pub type State {
  pub people: store.Table<Text, Person, store.InMemory, PersonIndexes> = store.Table(),
  pub events: store.Table<Text, Private<Event>, store.InMemory, EventIndexes> = store.Table(),
  pub requests: store.Table<Text, Private<LateRequest>, store.InMemory, RequestIndexes> =
    store.Table(),
}

pub State is store.Tables

pub const database = saved_state.Database<State>.new()

// Saves an event's new stage as a cutoff passes. Revisions don't wait for this, since each checks
// the time itself. But reads show only what's saved, so that a guarantee which anyone has seen is
// final, even if an earlier revision was still being saved or the clock is later set back.
pub fn State.pass_cutoffs(edit self, edit tx: Tx, id: Str) {
  // A full disk mustn't leave a cutoff unsaved.
  claim Tx.allow_when_full called

  tx.allow_when_full()
  stored = @events.get(id) else panic("an event that's due is there")
  @events.put(id, Private(stored.owner, open(stored).at(tx.now)))
}

pub State is saved_state.Stored {
  // A token may be revoked while a request that used it is still running.
  fn check_caller(self, user: saved_state.AppUser, _now: Moment) {
    hash = user.key_hash else return
    if @people.get(user.id)?.token_hash != some(hash) { fail error.new(401, code: "token_revoked") }
  }

  fn rules(before: State, after: State, edit tx: Tx) {
    // A new table won't compile until it's listed here.
    State { people: _, events: _, requests: _ } = after

    write = Write { before, after, now: tx.now, user_id: tx.user_id, rank: tx.role }
    rules_for_people(write, edit tx)
    rules_for_events(write, edit tx)
    rules_for_requests(write, edit tx)
    rules_for_approvals(write, edit tx)

    // This rule is about all three tables. It stays here because a function passes on its helpers'
    // `proved require` lines, to be proved of each route, only if it has one of its own.
    kept = tx.keeps_rule("no new name or reason holds a control character", write.text_is_plain())
    proved require kept
  }
}

// The event in a row, for claims. Code has to ask access.stet.
pub spec fn event_in(stored: Private<Event>) -> Event { open(stored) }

pub spec fn request_in(stored: Private<LateRequest>) -> LateRequest { open(stored) }

fn open<T: Copy + Owned>(stored: Private<T>) -> T {
  stored.read(private_rows.read_as(stored.owner)) else panic("an owner can read their row")
}
