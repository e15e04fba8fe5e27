// One of the kitchen's cauldrons.
import ./clock { Minute }
import ./food { Food, Holding }

pub const cauldron_count = 6
pub const cauldron_size = 300

pub type CauldronId = Int where 0 <= it < cauldron_count
pub type BatchSize = Int where 1 <= it <= cauldron_size, "A cauldron takes 1 to 300 portions."

// A cauldron that's `filled` is on the burner until its food's `ready_at`.
pub type Cauldron = empty | soaking(portions: BatchSize, until: Minute) | filled(Food)

pub fn Cauldron.portions(self) -> Size {
  match self {
    :empty => 0
    :soaking(portions, _) => portions
    :filled(food) => food.portions
  }
}

pub fn Cauldron.ready_food(self, now: Minute) -> Food? {
  if self is :filled(food) and food.ready_at <= now { food } else { none }
}

pub fn Cauldron.is_spoiled(self, now: Minute, holding: Holding) -> Bool {
  self is :filled(food) and not food.is_good(now, holding)
}

// All that one step may do to a cauldron, unless it's a pour. Food is dated as it goes on the
// burner, and never again.
pub spec fn may_become(before: Cauldron, after: Cauldron, now: Int) -> Bool {
  match (before, after) {
    (_, :empty) => true
    (:empty, :soaking(_, until)) => until == now + 8 * 60
    (:empty, :filled(food)) => food.recipe != :beans and is_just_lit(food, now)
    (:soaking(_, until), :filled(food)) =>
      until <= now and food.recipe == :beans and is_just_lit(food, now)
    (:filled(food), :filled(rest)) => rest.ready_at == food.ready_at
      and rest.recipe == food.recipe
      and rest.portions <= food.portions
    (_, :soaking(_, _)) => after == before
  }
}

spec fn is_just_lit(food: Food, now: Int) -> Bool { food.ready_at == now + food.recipe.cook }
