// The part of an event that the kitchen sees. It has nothing about the host or the bill, nor about
// who asked for a late change or why.
import json { Json }
import ./difference { MealChanges }
import ./event { Event, LateChange, Part }
import ./meals { Meals }
import ./schedule { Stage }

pub data ShownChange is Json {
  at: Moment,
  part: Part,
  count_change: Int,
  meal_changes: MealChanges,
}

fn shown(change: LateChange) -> ShownChange {
  claim result.at == change.at and result.part == change.part
  claim result.count_change == change.difference.count
  claim result.meal_changes == change.difference.meals

  LateChange { at, part, difference, .. } = change
  ShownChange { at, part, count_change: difference.count, meal_changes: difference.meals }
}

pub data Totals is Json {
  id: Text,
  name: Text,
  starts_at: Moment,
  diets_close_at: Moment,
  stage: Stage,
  guest_seats: Int,
  staff_plates: Int,
  meals: Meals,
  total_meals: Int,
  late_changes: List<ShownChange>,
}

pub fn totals_of(id: Str, event: Event) -> Totals {
  claim result.id == id and result.name == event.name

  // These tell the kitchen when to serve, and whether the numbers may still change.
  claim result.starts_at == event.schedule.starts_at
  claim result.diets_close_at == event.schedule.diets_close_at
  claim result.stage == event.stage

  // The kitchen cooks for those who are coming, and not for the guarantee.
  claim result.guest_seats == event.guests.count and result.staff_plates == event.staff.count
  claim result.meals.by_diet().sum()
    == result.total_meals
    == result.guest_seats + result.staff_plates
  claim every diet, plates in result.meals.by_diet() {
    plates == event.guests.meals.by_diet()[diet] + event.staff.meals.by_diet()[diet]
  }

  claim result.late_changes.size == event.late_changes.size
  claim every i, change in event.late_changes { result.late_changes[i] == shown(change) }

  to_cook = meals.combined(event.guests, event.staff)
  Totals {
    id,
    name: event.name,
    starts_at: event.schedule.starts_at,
    diets_close_at: event.schedule.diets_close_at,
    stage: event.stage,
    guest_seats: event.guests.count,
    staff_plates: event.staff.count,
    meals: to_cook,
    total_meals: to_cook.total(),
    late_changes: event.late_changes.map(change => shown(change)),
  }
}
