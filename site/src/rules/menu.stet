// What the kitchen would like to serve at each sitting.
import ./clock { Sitting }
import ./recipes { Recipe }

// A stand-in is quicker than the usual recipe, and takes less water and gas.
pub table Dish | usual: Recipe | stand_in: Recipe {
  soup         | :lentil       | :tarhana
  stew         | :beans        | :canned_beans
  pilaf        | :rice         | :bulgur
}

pub table dish_of(recipe: Recipe) -> Dish {
  :lentil or :tarhana     => :soup
  :beans or :canned_beans => :stew
  :rice or :bulgur        => :pilaf
}

pub table menu(sitting: Sitting) -> List<Dish> {
  :breakfast => [:soup]
  :lunch     => [:pilaf, :stew]
  :dinner    => [:pilaf, :soup, :stew]
}

claim every dish: Dish {
  dish_of(dish.usual) == dish
    and dish_of(dish.stand_in) == dish
    and dish.stand_in.cook < dish.usual.cook
    and dish.stand_in.water < dish.usual.water
    and dish.stand_in.gas < dish.usual.gas
}
