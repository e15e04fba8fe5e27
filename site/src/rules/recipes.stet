// What the kitchen can cook, and what a portion of each takes.

// Liquids are counted in milliliters and the rest in grams. `unit` is a thousand of those.
pub table Supply | label: Str     | unit: Str {
  water          | "Water"        | "L"
  gas            | "Gas"          | "kg"
  oil            | "Oil"          | "L"
  lentils        | "Red lentils"  | "kg"
  tarhana        | "Tarhana"      | "kg"
  dry_beans      | "Dry beans"    | "kg"
  canned_beans   | "Canned beans" | "kg"
  rice           | "Rice"         | "kg"
  bulgur         | "Bulgur"       | "kg"
}

// The amounts are for one portion, and the times are in minutes. The water includes what's used for
// rinsing and soaking. The rows go from the thriftiest to the least, which stock.stet relies on.
pub table Recipe | staple: Supply | grams: Int | water: Int | gas: Int | soak: Int | cook: Int {
  canned_beans   | :canned_beans  | 200        | 100        | 4        | 0         | 25
  bulgur         | :bulgur        | 80         | 200        | 5        | 0         | 30
  tarhana        | :tarhana       | 25         | 300        | 5        | 0         | 30
  rice           | :rice          | 90         | 400        | 7        | 0         | 45
  lentil         | :lentils       | 50         | 500        | 8        | 0         | 50
  beans          | :dry_beans     | 80         | 700        | 15       | 480       | 90
}

pub const oil_per_portion = 10

// No batch is ready in fewer minutes than this.
pub const quickest_cook = Recipe.canned_beans.cook

claim every recipe: Recipe { quickest_cook <= recipe.cook }

// No batch takes more minutes than this, unless it has to soak.
pub const slowest_cook = Recipe.lentil.cook

claim every recipe: Recipe { recipe.soak > 0 or recipe.cook <= slowest_cook }

// How much of a supply one portion takes.
pub fn Recipe.takes(self, supply: Supply) -> Int {
  match supply {
    :water => @water
    :gas => @gas
    :oil => oil_per_portion
    else => if supply == @staple { @grams } else { 0 }
  }
}

// The claims about what's on hand all go by `takes`, so nothing may be cooked from thin air.
claim every recipe: Recipe {
  recipe.staple is not :water | :gas | :oil
    and recipe.takes(recipe.staple) > 0
    and recipe.takes(:water) > 0
    and recipe.takes(:gas) > 0
    and recipe.cook > 0
}

expect Supply.all.map(supply => Recipe.beans.takes(supply)) == [700, 15, 10, 0, 0, 80, 0, 0, 0]
