// One banquet, and what may happen to it at each stage. Nothing here reads the clock or the store.
// Each change returns a new Event, so one that's refused has changed nothing.
import time
import server/store
import ./difference { Difference, MealChanges }
import ./meals { Count, Party }
import ./promises { Change }
import ./schedule { is_too_far_ahead, Schedule, Stage }

// The stage is saved, and isn't just worked out from the time, so that setting the clock back can't
// reopen a cutoff.
pub type Event {
  pub readonly name: Text,
  pub readonly schedule: Schedule,
  pub readonly stage: Stage,
  pub readonly guests: Party,
  pub readonly staff: Party,
  pub readonly guarantee: Count?,
  pub readonly late_changes: List<LateChange> = [],  // In order of approval.
}
  claim (@guarantee is none) == (@stage is :open)

pub Event is Equal
pub Event is store.Row

pub type Part = guests | staff

// What an approved request did to its event. `request` is its id.
pub data LateChange { request: Text, at: Moment, part: Part, difference: Difference }

// Why a booking, a revision or a change of times is refused.
pub type Refusal =
  | cutoff_in_past
  | cutoff_passed
  | start_in_past
  | count_closed
  | diets_closed
  | too_far_ahead
  | already_started

// Why a late request can't be made, or can't be approved.
pub type RequestRefusal = not_late | does_not_fit

// A new event has nobody in it, until its host sends a count.
pub fn Event.book(name: Str, schedule: Schedule, now: Moment) -> Event {
  claim fails == (schedule.guarantee_at <= now)
  claim if succeeds {
    result.name == name and result.schedule == schedule and result.stage is :open
  }

  claim if succeeds { result.guests.count == 0 and result.staff.count == 0 }
  claim if succeeds { result.late_changes.is_empty() }

  if schedule.guarantee_at <= now { fail Refusal.cutoff_in_past }
  nobody = meals.nobody()
  Event { name, schedule, stage: :open, guests: nobody, staff: nobody, guarantee: none }
}

pub fn Event.is_guaranteed(self, now: Moment) -> Bool {
  @stage is not :open or now >= @schedule.guarantee_at
}

spec fn Event.is_count_closed(self, now: Moment) -> Bool {
  @stage is :count_closed | :diets_closed or now >= @schedule.count_closes_at
}

spec fn Event.are_diets_closed(self, now: Moment) -> Bool {
  @stage is :diets_closed or now >= @schedule.diets_close_at
}

// The event once every cutoff up to `now` has taken effect. Every change starts from this, so the
// count here is still the one that stood at the first cutoff, however late this is called.
pub fn Event.at(self, now: Moment) -> Event {
  claim result.stage.cutoffs_passed
    == max(@stage.cutoffs_passed, @schedule.stage_at(now).cutoffs_passed)
  claim if @guarantee is not none { result.guarantee == @guarantee }
  claim if @guarantee is none and now >= @schedule.guarantee_at {
    result.guarantee == @guests.count
  }

  claim result == Event { ..self, stage: result.stage, guarantee: result.guarantee }

  stage = @schedule.stage_at(now)
  if stage.cutoffs_passed <= @stage.cutoffs_passed { return self }
  Event { ..self, stage, guarantee: some(@guarantee else @guests.count) }
}

// When the stage next changes, or none after the last cutoff.
pub fn Event.next_cutoff(self) -> Moment? {
  claim every now: Moment {
    (@at(now).stage != @stage) == (result is some(next) and next <= now)
  }

  match @stage {
    :open => @schedule.guarantee_at
    :guaranteed => @schedule.count_closes_at
    :count_closed => @schedule.diets_close_at
    :diets_closed => none
  }
}

// Sending what's already there always succeeds, so that a retry isn't refused after a cutoff.
pub fn Event.with_guests(self, guests: Party, now: Moment) -> Event {
  claim fails
    == ((@is_count_closed(now) and guests.count != @guests.count)
      or (@are_diets_closed(now) and guests != @guests))
  claim if succeeds { result == Event { ..@at(now), guests } }

  current = @at(now)
  match current.stage {
    :open | :guaranteed => {}
    :count_closed | :diets_closed if guests.count != @guests.count => fail Refusal.count_closed
    :count_closed => {}
    :diets_closed => if guests != @guests { fail Refusal.diets_closed }
  }

  Event { ..current, guests }
}

pub fn Event.with_staff(self, staff: Party, now: Moment) -> Event {
  claim fails == (@are_diets_closed(now) and staff != @staff)
  claim if succeeds { result == Event { ..@at(now), staff } }

  current = @at(now)
  if current.stage is :diets_closed and staff != @staff { fail Refusal.diets_closed }
  Event { ..current, staff }
}

pub fn Event.party(self, part: Part) -> Party {
  claim result == if part is :guests { @guests } else { @staff }

  match part {
    :guests => @guests
    :staff => @staff
  }
}

spec fn Event.is_late(self, part: Part, difference: Difference, now: Moment) -> Bool {
  (part is :guests and @is_count_closed(now) and difference.count != 0)
    or (@are_diets_closed(now) and difference.meals != MealChanges {})
}

// Fails unless a late request may be made for this difference.
pub fn Event.check_request(self, part: Part, difference: Difference, now: Moment) {
  claim if not @is_late(part, difference, now) {
    fails RequestRefusal.not_late
  } else if not difference.fits(@party(part)) {
    fails RequestRefusal.does_not_fit
  } else {
    succeeds
  }

  changes_what_is_closed = match @at(now).stage {
    :open | :guaranteed => false
    :count_closed => part is :guests and difference.count != 0
    :diets_closed => difference.meals != MealChanges {}
  }

  if not changes_what_is_closed { fail RequestRefusal.not_late }
  if difference.added_to(@party(part)) is none { fail RequestRefusal.does_not_fit }
}

// Adds an approved difference to its part as that now stands, whatever is closed.
pub fn Event.with_late_change(self, change: LateChange) -> Event {
  claim succeeds == change.difference.fits(@party(change.part))
  claim if succeeds {
    result.name == @name and result.late_changes == @late_changes + [change]
  }

  claim if succeeds {
    Change { before: self, after: result, now: change.at }.follows_its_late_change()
  }

  // A late change neither alters the least that the host owes, nor lets more changes in after it.
  claim if succeeds {
    Change { before: self, after: result, now: change.at }.keeps_guarantee()
  }

  claim if succeeds {
    result.stage == @at(change.at).stage and result.schedule == @schedule
  }

  party = change.difference.added_to(@party(change.part)) else fail RequestRefusal.does_not_fit
  current = @at(change.at)
  late_changes = @late_changes + [change]
  match change.part {
    :guests => Event { ..current, guests: party, late_changes }
    :staff => Event { ..current, staff: party, late_changes }
  }
}

pub fn Event.with_schedule(self, schedule: Schedule, now: Moment) -> Event {
  claim succeeds
    == ((if @is_guaranteed(now) {
      schedule.guarantee_at == @schedule.guarantee_at
    } else {
      schedule.guarantee_at > now
    })
      and (if @is_count_closed(now) {
        schedule.count_closes_at == @schedule.count_closes_at
      } else {
        schedule.count_closes_at > now
      })
      and (if @are_diets_closed(now) {
        schedule.diets_close_at == @schedule.diets_close_at
      } else {
        schedule.diets_close_at > now
      })
      and (schedule.starts_at == @schedule.starts_at or schedule.starts_at > now))

  claim if succeeds { result == Event { ..@at(now), schedule } }

  current = @at(now)
  passed = current.stage.cutoffs_passed
  check_move(@schedule.guarantee_at, schedule.guarantee_at, passed >= 1, now)
  check_move(@schedule.count_closes_at, schedule.count_closes_at, passed >= 2, now)
  check_move(@schedule.diets_close_at, schedule.diets_close_at, passed >= 3, now)
  if schedule.starts_at != @schedule.starts_at and schedule.starts_at <= now {
    fail Refusal.start_in_past
  }

  Event { ..current, schedule }
}

fn check_move(from: Moment, to: Moment, has_passed: Bool, now: Moment) {
  if has_passed and to != from { fail Refusal.cutoff_passed }
  if not has_passed and to <= now { fail Refusal.cutoff_in_past }
}

pub type DaysLater = Int where 1 <= it <= 365

// This counts in microseconds, because a Moment's own arithmetic stops at the end of its range.
pub spec fn is_days_after(later: Moment, earlier: Moment, days: Int) -> Bool {
  later.micros() == earlier.micros() + days * 86_400_000_000
}

// Moves the start, and each cutoff that's still ahead. Moving one that has passed would reopen it.
pub fn Event.postponed(self, days: DaysLater, now: Moment) -> Event {
  claim if now >= @schedule.starts_at {
    fails Refusal.already_started
  } else if @schedule.starts_at.ms() + days * 86_400_000 > time.max_millis {
    fails Refusal.too_far_ahead
  } else {
    succeeds
  }

  claim if succeeds {
    (was, new) = (@schedule, result.schedule)
    guarantee_days = if @is_guaranteed(now) { 0 } else { days }
    count_days = if @is_count_closed(now) { 0 } else { days }
    diets_days = if @are_diets_closed(now) { 0 } else { days }
    is_days_after(new.starts_at, was.starts_at, days)
      and is_days_after(new.guarantee_at, was.guarantee_at, guarantee_days)
      and is_days_after(new.count_closes_at, was.count_closes_at, count_days)
      and is_days_after(new.diets_close_at, was.diets_close_at, diets_days)
  }

  claim if succeeds { result == Event { ..@at(now), schedule: result.schedule } }

  // Putting a banquet off neither frees its host from the guarantee, nor reopens what has closed.
  claim if succeeds {
    change = Change { before: self, after: result, now }
    change.keeps_guarantee() and change.keeps_cutoffs()
  }

  delay = 24h * days
  Schedule { guarantee_at, count_closes_at, diets_close_at, starts_at } = @schedule
  if now >= starts_at { fail Refusal.already_started }

  // No handler can check this start, as it does one that's sent, because it's only known here.
  if is_too_far_ahead(starts_at + delay) { fail Refusal.too_far_ahead }

  current = @at(now)
  passed = current.stage.cutoffs_passed
  schedule = Schedule {
    guarantee_at: if passed >= 1 { guarantee_at } else { guarantee_at + delay },
    count_closes_at: if passed >= 2 { count_closes_at } else { count_closes_at + delay },
    diets_close_at: if passed >= 3 { diets_close_at } else { diets_close_at + delay },
    starts_at: starts_at + delay,
  }

  Event { ..current, schedule }
}

pub fn Event.billable_guests(self) -> Count {
  // The venue is paid for its guarantee and for every guest, and the host pays for nothing else.
  claim result >= @guests.count
  claim if @guarantee is some(guarantee) { result >= guarantee }
  claim result == @guests.count or @guarantee == result

  max(@guarantee else @guests.count, @guests.count)
}
