import ./cauldron { CauldronId }
import ./clock { at }
import ./fixtures { small_kitchen, two_soups, wait_until, with_tarhana_on }

test "each cauldron counts for the first sitting that can use it" {
  var kitchen = small_kitchen()
  kitchen.start(0, :lentil, 250)
  kitchen.start(3, :beans, 100)
  outlook = Outlook(kitchen)
  expect outlook.purposes[0] == :breakfast and outlook.purposes[3] == :dinner
  expect outlook.covers.map(cover => cover.gap()) == [250, 500, 400]
}

test "the meals that remain possible leave out food that nobody will eat" {
  var kitchen = small_kitchen(scarce: [(:water, 330_000), (:canned_beans, 20_000)])
  kitchen.start(0, :lentil, 300)
  kitchen.start(1, :lentil, 300)
  tanker = Delivery { supply: :water, amount: 50_000, promised: at(10, 0), due: at(10, 0) }

  // The last 30 liters make 100 portions of canned beans, and 100 of bulgur.
  in_store = Capacity { portions: 200, limit: :water }
  expect Meals(kitchen, [tanker]) == Meals { needed: 1500, started: 500, in_store, on_order: 250 }

  wait_until(edit kitchen, at(6, 50))
  kitchen.send(0)
  wait_until(edit kitchen, at(7, 30))
  expect Meals(kitchen, []) == Meals { needed: 1200, started: 200, in_store, on_order: 0 }

  // With ten minutes left, the second cauldron can only reach the 80 who wait at the stadium.
  wait_until(edit kitchen, at(8, 40))
  expect Meals(kitchen, []).possible() == 280
}

test "no meal is still possible once it's too late to cook one" {
  var kitchen = small_kitchen()
  wait_until(edit kitchen, at(19, 45))
  expect Meals(kitchen, []).possible() == 0
}

test "an ingredient counts for just as long as the kitchen could get a meal of it to anyone" {
  recipe = Recipe.all[each(0..Recipe.all.size)]
  others = Recipe.all.filter(it => it != recipe).map(it => (it.staple, Size(0)))
  var kitchen = small_kitchen(scarce: others, holding: 240)
  while kitchen.now < day_ends {
    var trial = copy kitchen
    while trial.now < day_ends {
      trial.start(0, recipe, 1) catch _ {}
      trial.light(0) catch _ {}
      trial.send(0) catch _ {}
      trial.advance()
    }

    expect (Meals(kitchen, []).possible() > 0) == (trial.served > 0)
    kitchen.advance()
  }
}

test "the forecast shares out the oldest food first" {
  (older, newer): (CauldronId, CauldronId) = each((0, 1), (1, 0))
  cover = Outlook(two_soups((older, 150), (newer, 100))).covers[0]
  expect cover.needs.map(need => need.has) == [100, 50, 50, 25, 25]
}

test "the forecast doesn't count food that will spoil on the road" {
  var kitchen = small_kitchen(holding: 60)
  kitchen.start(0, :lentil, 250)
  wait_until(edit kitchen, at(6, 50))
  kitchen.send(0)
  kitchen.change_road(:village, 65)
  expect Outlook(kitchen).covers[0].needs.map(need => need.has) == [100, 50, 50, 25, 0]
}

test "the meals under way allow for what's on the burner" {
  expect Meals(with_tarhana_on(250, at(8, 10)), []).started == 500
}
