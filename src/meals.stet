// Meals by diet, and groups of people who have one meal each.
import json { Json }
import server/store

// Far more than any banquet has.
pub type Count = Int where 0 <= it <= 1_000_000

// Each meal belongs to exactly one diet.
pub data Meals is Json {
  standard: Size = 0,
  vegetarian: Size = 0,
  vegan: Size = 0,
  gluten_free: Size = 0,
  halal: Size = 0,
  kosher: Size = 0,
}

pub fn Meals.total(self) -> Int {
  claim result == @by_diet().sum()

  // A new diet won't compile until it's counted here.
  Meals { standard, vegetarian, vegan, gluten_free, halal, kosher } = self
  standard + vegetarian + vegan + gluten_free + halal + kosher
}

// The same meals as a list, so that a claim can speak of every diet.
pub spec fn Meals.by_diet(self) -> [Int] {
  Meals { standard, vegetarian, vegan, gluten_free, halal, kosher } = self
  [standard, vegetarian, vegan, gluten_free, halal, kosher]
}

// An event's guests or its staff.
pub type Party { pub readonly count: Count = 0, pub readonly meals: Meals = Meals {} }
  claim @meals.total() == @count

pub Party is Equal
pub Party is store.Row

// Returns none unless there's exactly one meal for each person.
pub fn party_of(count: Count, meals: Meals) -> Party? {
  claim (result is not none) == (meals.by_diet().sum() == count)
  claim if result is some(party) { party.count == count and party.meals == meals }

  if meals.total() == count { Party { count, meals } } else { none }
}

pub fn nobody() -> Party { Party {} }

// What the kitchen cooks for both parties.
pub fn combined(guests: Party, staff: Party) -> Meals {
  claim never panics
  claim result.by_diet().sum() == guests.count + staff.count
  claim every diet, plates in result.by_diet() {
    plates == guests.meals.by_diet()[diet] + staff.meals.by_diet()[diet]
  }

  (a, b) = (guests.meals, staff.meals)
  Meals {
    standard: a.standard + b.standard,
    vegetarian: a.vegetarian + b.vegetarian,
    vegan: a.vegan + b.vegan,
    gluten_free: a.gluten_free + b.gluten_free,
    halal: a.halal + b.halal,
    kosher: a.kosher + b.kosher,
  }
}

expect party_of(3, Meals { standard: 2, kosher: 1 }) is not none
expect party_of(3, Meals { standard: 2 }) is none
expect party_of(3, Meals { standard: 2, vegan: 2 }) is none
expect party_of(0, Meals {}) == nobody()

test "the kitchen cooks both parties' meals, diet by diet" {
  guests = party_of(10, Meals { standard: 7, vegan: 3 }) else panic("they add up")
  staff = party_of(3, Meals { vegan: 1, halal: 2 }) else panic("they add up")
  expect combined(guests, staff) == Meals { standard: 7, vegan: 4, halal: 2 }
}
