// When to light a burner, so that its food is ready for a sitting.
import ./cauldron { Cauldron }
import ./clock { Minute, Sitting, tick }
import ./food { Food }
import ./kitchen { Kitchen }
import ./recipes { Recipe, slowest_cook }

// Food is best ready an hour before the sitting, which leaves time for the drive, unless it would
// then have less than a quarter of an hour left when the sitting opens.
fn best_ready_at(kitchen: Kitchen, sitting: Sitting) -> Minute {
  var lead = min(60, kitchen.holding - 15)

  // A drive of two and a half hours or more needs a longer lead, to be there before the close.
  for camp in kitchen.camps {
    if camp.headcount > 0 and camp.travel <= kitchen.holding {
      lead = max(lead, camp.travel + tick - (sitting.closes - sitting.opens))
    }
  }

  sitting.opens - lead / tick * tick
}

// `earliest` is the soonest that the batch could be lit, which for beans is the end of their soak.
pub fn time_to_light(
  kitchen: Kitchen,
  recipe: Recipe,
  sitting: Sitting,
  earliest: Minute,
) -> Minute {
  claim if max(kitchen.now, earliest) % tick == 0 { result % tick == 0 }

  max(max(kitchen.now, earliest), best_ready_at(kitchen, sitting) - recipe.cook)
}

// No batch for this sitting is due to be lit any sooner, unless it's of dry beans.
pub fn cooking_begins(kitchen: Kitchen, sitting: Sitting) -> Minute {
  max(kitchen.now, best_ready_at(kitchen, sitting) - slowest_cook)
}

// Whether a batch that went on the burner now would be past its time when the sitting opens.
pub fn is_too_soon(kitchen: Kitchen, recipe: Recipe, sitting: Sitting) -> Bool {
  kitchen.now + recipe.cook + kitchen.holding < sitting.opens
}

// What a cauldron would have for a sitting, if any beans in it were lit for that one.
pub fn food_from(kitchen: Kitchen, cauldron: Cauldron, sitting: Sitting) -> Food? {
  match cauldron {
    :empty => none
    :filled(food) => food
    :soaking(portions, until) => {
      lit_at = time_to_light(kitchen, :beans, sitting, until)
      Food { recipe: :beans, portions, ready_at: lit_at + Recipe.beans.cook }
    }
  }
}
