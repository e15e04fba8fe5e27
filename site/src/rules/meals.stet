// The panel's figures: how many meals remain possible, and how many people are out of reach.
import ./allowance { sites_in, within }
import ./best_case { Offer, most_fed }
import ./cauldron { Cauldron, CauldronId, cauldron_count, cauldron_size }
import ./clock { Minute, current_sitting, day_ends, sittings_left, tick }
import ./delivery { Delivery, stock_by }
import ./food { Food }
import ./kitchen { Kitchen }
import ./outlook { already_sent }
import ./recipes { quickest_cook }
import ./sharing { Need, people, provided, unprovided }
import ./stock { Capacity }
import ./timing { food_from }

// Portions for the rest of today: those that people need, the most that could be eaten of those
// that have been started, and the most that the stores could still add, now and after the
// deliveries. The figures take it that the beans in `to_throw_out` are thrown out.
// `out_of_reach` counts the people whom no new batch can reach at the current sitting, and who'd go
// without even if all that's under way went to them.
pub data Meals {
  needed: Int,
  started: Int,
  in_store: Capacity,
  on_order: Int,
  is_room_the_limit: Bool = false,
  out_of_reach: Int = 0,
  to_throw_out: List<CauldronId> = [],
}

pub fn Meals.possible(self) -> Int { @started + @in_store.portions }

pub fn Meals.is_short(self) -> Bool { @possible() < @needed or @out_of_reach > 0 }

// Soaking beans hold gas and oil that could make more of a thriftier dish, so this tries throwing
// out each set of them. What's best once the deliveries have come may be another set.
pub fn Meals.new(kitchen: Kitchen, deliveries: [Delivery]) -> Meals {
  var sets: List<List<CauldronId>> = [[]]
  for id, cauldron in kitchen.cauldrons {
    if cauldron is :soaking(_, _) { sets += sets.map(set => set + [id]) }
  }

  ways = sets.map(set => meals_without(kitchen, deliveries, set))
  best = ways.min_by(it => (-it.possible(), it.to_throw_out.size)) else panic("one set is empty")
  delivered = ways.map(it => it.possible() + it.on_order).max() else panic("one set is empty")
  Meals { ..best, on_order: delivered - best.possible(), out_of_reach: out_of_reach(kitchen) }
}

fn meals_without(take kitchen: Kitchen, deliveries: [Delivery], beans: [CauldronId]) -> Meals {
  for id in beans {
    kitchen.throw_out(id) catch _ { panic("soaking beans can always be thrown out") }
  }

  // There's a need for each site at each sitting that's left.
  needs = sittings_left(kitchen.now).flat_map(sitting => already_sent(kitchen, sitting).needs)
  eaten = kitchen.camps.sum(camp => camp.fed)
  nearest = kitchen.camps.map(camp => camp.travel).min() else panic("a kitchen has sites")

  // The last meal is served a tick before the day ends.
  last_van = day_ends - tick - nearest
  minutes = last_van - kitchen.now
  room = kitchen.cauldrons.sum(cauldron => room_in(cauldron, kitchen.now, last_van))
  by_supplies = kitchen.stock.capacity_within(minutes)
  is_room_the_limit = room <= by_supplies.portions
  in_store = if is_room_the_limit { Capacity { portions: room } } else { by_supplies }
  delivered = stock_by(kitchen.stock, deliveries, last_van - quickest_cook).capacity_within(minutes)
  Meals {
    needed: people(needs) - eaten,
    started: provided(needs) - eaten + most_from_cauldrons(kitchen, needs, 0, []),
    in_store,
    on_order: min(delivered.portions, room) - in_store.portions,
    is_room_the_limit,
    to_throw_out: beans,
  }
}

// The most of the day's needs that these batches could meet, with the cauldrons from `id` on.
// Cooked food counts at every sitting that it would keep for. Beans are lit for just one, and
// wouldn't keep for another.
fn most_from_cauldrons(kitchen: Kitchen, needs: [Need], id: Int, batches: [Offer]) -> Int {
  if id == cauldron_count { return most_fed(needs, batches) }
  sittings = sittings_left(kitchen.now)
  var choices = List<Food>()
  for sitting in sittings {
    food = food_from(kitchen, kitchen.cauldrons[id], sitting) else continue
    if not choices.has(food) and sites_in(kitchen.reach_of(food, sitting)) > 0 {
      choices.push(food)
    }
  }

  totals = choices.map(food => {
    reaches = sittings.flat_map(sitting => kitchen.reach_of(food, sitting))
    offer = Offer { portions: food.portions, reaches }
    most_from_cauldrons(kitchen, needs, id + 1, batches + [offer])
  })

  totals.max() else most_from_cauldrons(kitchen, needs, id + 1, batches)
}

// How many portions of the quickest dish a cauldron could have ready by `time`. Whatever is in it
// could be thrown out, unless it's on the burner.
fn room_in(cauldron: Cauldron, now: Minute, time: Minute) -> Int {
  free_at = if cauldron is :filled(food) { max(now, food.ready_at) } else { now }
  max(time - free_at, 0) / quickest_cook * cauldron_size
}

fn out_of_reach(kitchen: Kitchen) -> Int {
  sitting = current_sitting(kitchen.now) else return 0
  is_too_far = kitchen.camps.map(
    camp => kitchen.now + quickest_cook + camp.travel >= sitting.closes
      or camp.travel > kitchen.holding
  )
  far = within(already_sent(kitchen, sitting).needs, is_too_far)
  var batches = List<Offer>()
  for cauldron in kitchen.cauldrons {
    food = food_from(kitchen, cauldron, sitting) else continue
    batches.push(Offer { portions: food.portions, reaches: kitchen.reach_of(food, sitting) })
  }

  unprovided(far) - most_fed(far, batches)
}
