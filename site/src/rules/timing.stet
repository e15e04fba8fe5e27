// When to light a burner, so that its food is ready for a sitting.
import ./cauldron { Cauldron }
import ./clock { Minute, Sitting, tick }
import ./food { Food }
import ./kitchen { Kitchen }
import ./recipes { Recipe }

// When to light the burner. Food is best ready an hour before the sitting, which leaves time for
// the drive, unless it would then have less than a quarter of an hour left when the sitting opens.
pub fn time_to_cook(kitchen: Kitchen, recipe: Recipe, sitting: Sitting) -> Minute {
  claim if kitchen.now % tick == 0 { result % tick == 0 }

  var lead = min(60, kitchen.holding - 15)

  // A drive of two and a half hours or more needs a longer lead, to be there before the close.
  for camp in kitchen.camps {
    if camp.headcount > 0 and camp.travel <= kitchen.holding {
      lead = max(lead, camp.travel + tick - (sitting.closes - sitting.opens))
    }
  }

  max(kitchen.now, sitting.opens - lead / tick * tick - recipe.cook)
}

// Whether a batch that went on the burner now would be past its time when the sitting opens.
pub fn is_too_soon(kitchen: Kitchen, recipe: Recipe, sitting: Sitting) -> Bool {
  kitchen.now + recipe.cook + kitchen.holding < sitting.opens
}

// What a cauldron would have for a sitting, if any beans in it were lit for that one.
pub fn food_from(kitchen: Kitchen, cauldron: Cauldron, sitting: Sitting) -> Food? {
  match cauldron {
    :empty => none
    :filled(food) => food
    :soaking(portions, until) => {
      lit_at = max(until, time_to_cook(kitchen, :beans, sitting))
      Food { recipe: :beans, portions, ready_at: lit_at + Recipe.beans.cook }
    }
  }
}
