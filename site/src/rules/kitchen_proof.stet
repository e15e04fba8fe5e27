// The terms that the kitchen's claims use. Nothing here is compiled into the page.
import ./camp { Camp, can_be_eaten, provided_for, servable }
import ./cauldron { Cauldron, CauldronId }
import ./clock { current_sitting }
import ./food { Food }
import ./kitchen { Kitchen }
import ./recipes { Recipe, Supply }

// How many people at a site have nothing coming, and could eat this food if it left now.
pub spec fn could_use(kitchen: Kitchen, camp: Camp, food: Food) -> Int {
  sitting = current_sitting(kitchen.now) else return 0
  if not can_be_eaten(food.ready_at, kitchen.now + camp.travel, sitting, kitchen.holding) {
    return 0
  }

  camp.headcount - provided_for(camp, sitting, kitchen.holding)
}

pub spec fn is_wanted(kitchen: Kitchen, food: Food) -> Bool {
  any camp in kitchen.camps { could_use(kitchen, camp, food) > 0 }
}

// Older food may keep only as far as the nearest sites. If it goes first, newer food can make up
// the others, but not the other way around.
pub spec fn goes_before(kitchen: Kitchen, cauldron: Cauldron, food: Food) -> Bool {
  :filled(older) = cauldron else return false
  sitting = current_sitting(kitchen.now) else return false
  older.ready_at < food.ready_at and is_wanted(kitchen, older) and any camp in kitchen.camps {
    arrives_at = kitchen.now + camp.travel
    camp.headcount > 0
      and can_be_eaten(food.ready_at, arrives_at, sitting, kitchen.holding)
      and not can_be_eaten(older.ready_at, arrives_at, sitting, kitchen.holding)
  }
}

// Whether a batch on the burner will reach this site, and fewer sites in all than this food does.
pub spec fn can_wait(kitchen: Kitchen, camp: Camp, food: Food) -> Bool {
  any cauldron in kitchen.cauldrons {
    cauldron is :filled(later)
      and is_allowed_for(kitchen, later, food)
      and will_reach(kitchen, later, camp)
  }
}

pub spec fn is_allowed_for(kitchen: Kitchen, later: Food, food: Food) -> Bool {
  kitchen.now < later.ready_at
    and kitchen.camps.count(camp => will_reach(kitchen, later, camp))
      < kitchen.camps.count(camp => will_reach(kitchen, food, camp))
}

pub spec fn sites_reached(kitchen: Kitchen, food: Food) -> [Bool] {
  kitchen.camps.map(camp => will_reach(kitchen, food, camp))
}

pub spec fn will_reach(kitchen: Kitchen, food: Food, camp: Camp) -> Bool {
  sitting = current_sitting(kitchen.now) else return false
  arrives_at = max(kitchen.now, food.ready_at) + camp.travel
  can_be_eaten(food.ready_at, arrives_at, sitting, kitchen.holding)
}

pub spec fn portions_in(camp: Camp) -> Int { camp.loads.sum(load => load.food.portions) }

// How much of a supply a batch of beans took, if they haven't been lit.
pub spec fn set_aside(cauldron: Cauldron, supply: Supply) -> Int {
  if cauldron is :soaking(portions, _) { Recipe.beans.takes(supply) * portions } else { 0 }
}

pub spec fn can_pour(kitchen: Kitchen, from: CauldronId, into: CauldronId) -> Bool {
  from != into
    and kitchen.cauldrons[from] is :filled(poured)
    and kitchen.cauldrons[into] is :filled(held)
    and poured.recipe == held.recipe
    and max(poured.ready_at, held.ready_at) <= kitchen.now
    and poured.portions + held.portions <= 300
}

pub spec fn is_mix_of(mixed: Food, first: Cauldron, second: Cauldron) -> Bool {
  first is :filled(one)
    and second is :filled(other)
    and mixed.recipe == one.recipe
    and mixed.recipe == other.recipe
    and mixed.portions == one.portions + other.portions
    and mixed.ready_at == min(one.ready_at, other.ready_at)
}

pub spec fn portions_of(cauldron: Cauldron, dish: Recipe) -> Int {
  match cauldron {
    :empty => 0
    :soaking(portions, _) => if dish == :beans { portions } else { 0 }
    :filled(food) => if dish == food.recipe { food.portions } else { 0 }
  }
}

// How many of a headcount haven't eaten, and have good food at their site.
pub spec fn can_feed(camp: Camp, headcount: Int, now: Int, holding: Int) -> Int {
  min(max(headcount - camp.fed, 0), camp.loads.sum(load => servable(load, now, holding)))
}
