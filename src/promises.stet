// What no change to an event or a request may do, whichever route or job makes it. `State.rules`
// tests each change against these. They're worded from NOTES.md, and on purpose call none of those
// types' methods, so that a slip there can't change them too.
import ./difference { Difference, MealChanges }
import ./event { Event }
import ./late_request { LateRequest }
import ./meals { Meals, Party }

pub data Change { before: Event, after: Event, now: Moment }

// Whether the cutoff with this number, from 1 to 3, had passed when the change was made.
fn Change.had_passed(self, number: Int) -> Bool {
  @before.stage.cutoffs_passed >= number or @now >= cutoff(@before, number)
}

fn cutoff(event: Event, number: Int) -> Moment {
  match number {
    1 => event.schedule.guarantee_at
    2 => event.schedule.count_closes_at
    else => event.schedule.diets_close_at
  }
}

pub fn Change.keeps_name(self) -> Bool { @after.name == @before.name }

pub fn Change.keeps_guarantee(self) -> Bool {
  if @before.guarantee is not none { return @after.guarantee == @before.guarantee }
  if @had_passed(1) { @after.guarantee == @before.guests.count } else { @after.guarantee is none }
}

pub fn Change.is_late_change(self) -> Bool { @after.late_changes != @before.late_changes }

// It adds one entry after the earlier ones, and the guests and staff move by just what that says.
pub fn Change.follows_its_late_change(self) -> Bool {
  if not @is_late_change() { return true }
  added = @after.late_changes.last() else return false
  @after.late_changes == @before.late_changes + [added] and added.at == @now and match added.part {
    :guests =>
      moves_by(@before.guests, @after.guests, added.difference) and @after.staff == @before.staff
    :staff =>
      moves_by(@before.staff, @after.staff, added.difference) and @after.guests == @before.guests
  }
}

fn moves_by(before: Party, after: Party, difference: Difference) -> Bool {
  // A new diet won't compile until it's compared here.
  Meals { standard, vegetarian, vegan, gluten_free, halal, kosher } = after.meals
  (had, change) = (before.meals, difference.meals)
  after.count == before.count + difference.count
    and standard == had.standard + change.standard
    and vegetarian == had.vegetarian + change.vegetarian
    and vegan == had.vegan + change.vegan
    and gluten_free == had.gluten_free + change.gluten_free
    and halal == had.halal + change.halal
    and kosher == had.kosher + change.kosher
}

pub fn Change.keeps_what_is_closed(self) -> Bool {
  if @is_late_change() { return true }
  (not @had_passed(2) or @after.guests.count == @before.guests.count)
    and (not @had_passed(3) or (@after.guests == @before.guests and @after.staff == @before.staff))
}

pub fn Change.keeps_cutoffs(self) -> Bool {
  @keeps_cutoff(1) and @keeps_cutoff(2) and @keeps_cutoff(3)
}

// One that has passed stays where it is, and in force. Any other is still ahead.
fn Change.keeps_cutoff(self, number: Int) -> Bool {
  is_in_force = @after.stage.cutoffs_passed >= number
  if @had_passed(number) {
    is_in_force and cutoff(@after, number) == cutoff(@before, number)
  } else {
    not is_in_force and cutoff(@after, number) > @now
  }
}

// A late change to the guests is their host's too, since only the host can have asked for it.
pub fn Change.keeps_to_roles(self, by_host: Bool, by_coordinator: Bool) -> Bool {
  (by_host or @is_late_change() or @after.guests == @before.guests)
    and (by_coordinator or (@after.staff == @before.staff and @after.schedule == @before.schedule))
}

pub fn is_late(request: LateRequest, event: Event) -> Bool {
  passed = event.stage.cutoffs_passed
  (passed >= 2 and request.part is :guests and request.difference.count != 0)
    or (passed >= 3 and request.difference.meals != MealChanges {})
}

pub fn keeps_wording(before: LateRequest, after: LateRequest) -> Bool {
  LateRequest { status, settled_at, settled_by, .. } = after
  after == LateRequest { ..before, status, settled_at, settled_by }
}
