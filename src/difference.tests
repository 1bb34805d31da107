import ./samples { party }

// What becomes of 7 standard meals and 3 vegan ones.
fn meals_after(changes: MealChanges) -> Meals? {
  difference = difference_of(changes.total(), changes) else panic("they add up")
  difference.added_to(party(7, 3))?.meals
}

expect difference_of(2, MealChanges { standard: 1 }) is none
expect difference_of(0, MealChanges { vegan: -1 }) is none

test "a difference fits until a diet is below 0 or the count is over its limit" {
  expect meals_after(MealChanges { vegan: -3, halal: 1 }) == Meals { standard: 7, halal: 1 }
  expect meals_after(MealChanges { vegan: -4, halal: 4 }) is none
  expect meals_after(MealChanges { standard: -7, vegan: -3 }) == Meals {}
  expect meals_after(MealChanges { kosher: 999_990 })?.kosher == 999_990
  expect meals_after(MealChanges { kosher: 999_991 }) is none
}
