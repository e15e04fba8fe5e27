// The water, gas and ingredients that are on hand, and how much can be cooked from them.
import ./recipes { Recipe, Supply, oil_per_portion }

type Amount = Int where it >= 0

// There's an amount for each Supply, in the order of its table.
pub type Stock { amounts: [Amount; 9] }

pub fn Stock.new() -> Stock { Stock { amounts: [0; 9] } }

pub fn Stock.of(self, supply: Supply) -> Int { @amounts[Int(supply)] }

pub fn Stock.add(edit self, supply: Supply, amount: Size) { @amounts[Int(supply)] += amount }

// Takes away as much of the amount as there is.
pub fn Stock.lose(edit self, supply: Supply, amount: Size) {
  @amounts[Int(supply)] -= min(amount, @of(supply))
}

// Returns the first supply that there's too little of for a batch.
pub fn Stock.short_of(self, recipe: Recipe, portions: Size) -> Supply? {
  claim (result is none) == every supply: Supply { recipe.takes(supply) * portions <= @of(supply) }

  if recipe.grams * portions > @of(recipe.staple) { return recipe.staple }
  if recipe.water * portions > @of(:water) { return :water }
  if recipe.gas * portions > @of(:gas) { return :gas }
  if oil_per_portion * portions > @of(:oil) { return :oil }
  none
}

// The largest batch of a recipe that there's enough for.
pub fn Stock.most_of(self, recipe: Recipe) -> Size {
  claim every supply: Supply { recipe.takes(supply) * result <= @of(supply) }
  claim any supply: Supply { recipe.takes(supply) * (result + 1) > @of(supply) }

  by_staple = @of(recipe.staple) / recipe.grams
  by_oil = @of(:oil) / oil_per_portion
  min(min(by_staple, by_oil), min(@of(:water) / recipe.water, @of(:gas) / recipe.gas))
}

// What's left once a batch's supplies have been taken out.
pub fn Stock.after(self, recipe: Recipe, portions: Size) -> Stock {
  proved require every supply: Supply { recipe.takes(supply) * portions <= @of(supply) }
  claim every supply: Supply {
    result.of(supply) == @of(supply) - recipe.takes(supply) * portions
  }

  var left = self
  left.amounts[Int(recipe.staple)] -= recipe.grams * portions
  left.amounts[Int(Supply.water)] -= recipe.water * portions
  left.amounts[Int(Supply.gas)] -= recipe.gas * portions
  left.amounts[Int(Supply.oil)] -= oil_per_portion * portions
  left
}

// `limit` is the supply that runs out first, or none if every ingredient can be used up.
pub data Capacity { portions: Int = 0, limit: Supply? = none }

// The most portions that any mix of the recipes can make. A recipe that takes less water than
// another never takes more gas, so it's best to make all we can of the thriftiest, and then of the
// next.
pub fn Stock.capacity(self, can_cook: fn(Recipe) -> Bool) -> Capacity {
  var left = self, capacity = Capacity {}
  for recipe in Recipe.all {
    if not can_cook(recipe) { continue }
    portions = left.most_of(recipe)
    left = left.after(recipe, portions)
    capacity.portions += portions
    lacking = left.short_of(recipe, 1)
    if capacity.limit is none and lacking != recipe.staple { capacity.limit = lacking }
  }

  capacity
}

pub fn Stock.capacity_within(self, minutes: Int) -> Capacity {
  @capacity(recipe => recipe.soak + recipe.cook <= minutes)
}

pub fn Stock.capacity_without_dry_beans(self) -> Capacity { @capacity(recipe => recipe != :beans) }

// `capacity` relies on this order of the recipes.
claim every a: Recipe {
  every b: Recipe {
    if Int(a) < Int(b) {
      a.water <= b.water and a.gas <= b.gas and a.staple != b.staple
    }
  }
}
