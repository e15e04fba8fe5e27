fn stock_of(amounts: [(Supply, Size)]) -> Stock {
  var stock = Stock()
  for (supply, amount) in amounts { stock.add(supply, amount) }
  stock
}

test "a batch needs every one of its supplies, to the gram" {
  stock = stock_of([(:water, 5000), (:gas, 80), (:oil, 100), (:lentils, 500)])
  expect stock.short_of(:lentil, 10) is none and stock.most_of(:lentil) == 10
  expect stock.after(:lentil, stock.most_of(:lentil)) == Stock()
  expect stock.short_of(:rice, 1) == :rice

  for supply in [Supply.water, Supply.gas, Supply.oil, Supply.lentils] {
    var less = copy stock
    less.lose(supply, 1)
    expect less.short_of(:lentil, 10) == supply and less.most_of(:lentil) == 9
  }
}

test "no more can be lost than there is" {
  var stock = stock_of([(:rice, 70)])
  stock.lose(:rice, 100)
  expect stock.of(:rice) == 0
}

test "dry beans count only while there's time to soak them" {
  stock = stock_of([(:water, 7000), (:gas, 900), (:oil, 900), (:dry_beans, 9000)])
  expect stock.capacity_within(570) == Capacity { portions: 10, limit: :water }
  expect stock.capacity_without_dry_beans() == Capacity { portions: 0, limit: none }
}

// Tries every mix of the recipes.
fn best_mix(stock: Stock, recipes: [Recipe], water: Int, gas: Int, oil: Int) -> Int {
  recipe = recipes.first() else return 0
  var best = 0
  for n in 0..=stock.of(recipe.staple) / recipe.grams {
    left = (water - n * recipe.water, gas - n * recipe.gas, oil - n * 10)
    if left.0 < 0 or left.1 < 0 or left.2 < 0 { break }
    best = max(best, n + best_mix(stock, recipes[1..], left.0, left.1, left.2))
  }

  best
}

type Few = Int where 0 <= it <= 3

test "no mix of recipes makes more than the stock's capacity" (
  staples: [Few; 6],
  water: u8,
  gas: u8,
  oil: u8,
) {
  var stock = stock_of([(:water, Int(water) * 30), (:gas, gas), (:oil, oil)])
  for i, recipe in Recipe.all { stock.add(recipe.staple, staples[i] * recipe.grams + 7) }
  expect stock.capacity_within(570).portions
    == best_mix(stock, Recipe.all, Int(water) * 30, gas, oil)
}
