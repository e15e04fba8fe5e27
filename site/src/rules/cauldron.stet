// One of the kitchen's cauldrons.
import ./clock { Minute }
import ./food { Food, Holding }

pub const cauldron_count = 6
pub const cauldron_size = 300

pub type CauldronId = Int where 0 <= it < cauldron_count
pub type BatchSize = Int where 1 <= it <= cauldron_size, "A cauldron takes 1 to 300 portions."

// A cauldron that's `filled` is on the burner until its food's `ready_at`.
pub type Cauldron = empty | soaking(portions: BatchSize, until: Minute) | filled(Food)

pub fn Cauldron.portions(self) -> Size {
  match self {
    :empty => 0
    :soaking(portions, _) => portions
    :filled(food) => food.portions
  }
}

pub fn Cauldron.ready_food(self, now: Minute) -> Food? {
  if self is :filled(food) and food.ready_at <= now { food } else { none }
}

pub fn Cauldron.is_spoiled(self, now: Minute, holding: Holding) -> Bool {
  self is :filled(food) and not food.is_good(now, holding)
}
