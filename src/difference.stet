// How much a party grows or shrinks, in all and by diet.
import json { Json }
import server/store
import ./meals { Count, Meals, Party }

pub type Shift = Int where -1_000_000 <= it <= 1_000_000

pub data MealChanges is Json {
  standard: Shift = 0,
  vegetarian: Shift = 0,
  vegan: Shift = 0,
  gluten_free: Shift = 0,
  halal: Shift = 0,
  kosher: Shift = 0,
}

pub fn MealChanges.total(self) -> Int {
  claim result == @by_diet().sum()

  // A new diet won't compile until it's counted here.
  MealChanges { standard, vegetarian, vegan, gluten_free, halal, kosher } = self
  standard + vegetarian + vegan + gluten_free + halal + kosher
}

// The same changes as a list, in the order of `Meals.by_diet`.
pub spec fn MealChanges.by_diet(self) -> [Int] {
  MealChanges { standard, vegetarian, vegan, gluten_free, halal, kosher } = self
  [standard, vegetarian, vegan, gluten_free, halal, kosher]
}

pub type Difference { pub readonly count: Shift, pub readonly meals: MealChanges }
  claim @meals.total() == @count

pub Difference is Equal
pub Difference is store.Row

// Returns none unless the meal changes add up to the count change.
pub fn difference_of(count: Shift, changes: MealChanges) -> Difference? {
  claim (result is not none) == (changes.by_diet().sum() == count)
  claim if result is some(difference) { difference.count == count and difference.meals == changes }

  if changes.total() == count { Difference { count, meals: changes } } else { none }
}

// Whether it leaves every diet at 0 or more, and the count within its limit.
pub spec fn Difference.fits(self, party: Party) -> Bool {
  party.count + @count <= 1_000_000
    and every diet, change in @meals.by_diet() { party.meals.by_diet()[diet] + change >= 0 }
}

// Returns none if it doesn't fit.
pub fn Difference.added_to(self, party: Party) -> Party? {
  claim (result is not none) == @fits(party)
  claim if result is some(changed) {
    changed.count == party.count + @count and every diet, plates in changed.meals.by_diet() {
      plates == party.meals.by_diet()[diet] + @meals.by_diet()[diet]
    }
  }

  (had, change) = (party.meals, @meals)
  changed = Meals {
    standard: try Size.of(had.standard + change.standard),
    vegetarian: try Size.of(had.vegetarian + change.vegetarian),
    vegan: try Size.of(had.vegan + change.vegan),
    gluten_free: try Size.of(had.gluten_free + change.gluten_free),
    halal: try Size.of(had.halal + change.halal),
    kosher: try Size.of(had.kosher + change.kosher),
  }

  meals.party_of(try Count.of(party.count + @count), changed)
}
