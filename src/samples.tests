// Sample values for the tests that run without a server.
import ./difference { Difference, MealChanges }
import ./meals { Count, Meals, Party }

pub fn hour(number: Int) -> Moment { Moment.epoch() + 1h * number }

pub fn party(standard: Count, vegan: Count = 0) -> Party {
  meals.party_of(standard + vegan, Meals { standard, vegan }) else panic("they add up")
}

pub fn change(standard: Int, vegan: Int = 0) -> Difference {
  difference.difference_of(standard + vegan, MealChanges { standard, vegan })
    else panic("they add up")
}
