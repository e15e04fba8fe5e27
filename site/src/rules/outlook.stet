// Looks ahead: who will be fed by what's already cooking, and how many meals remain possible.
import ./allowance { Allowance, Shipment, share_on_top, sites_in, with_shares, within }
import ./best_case { most_fed }
import ./camp { Camp }
import ./cauldron { Cauldron, CauldronId, cauldron_count, cauldron_size }
import ./clock { Minute, Sitting, current_sitting, day_ends, sittings_left, tick }
import ./food { Food }
import ./kitchen { Kitchen }
import ./recipes { Recipe, Supply, quickest_cook }
import ./sharing { Need, people, provided }
import ./stock { Capacity, Stock }

// A delivery that hasn't come yet. It's late if it's `due` after it was `promised`. Its id is
// its place in the drill's script.
pub data Delivery { key id: Int, supply: Supply, amount: Size, promised: Minute, due: Minute }

// The stock that there would be at `time`, if the deliveries came when they're due.
pub fn stock_by(stock: Stock, deliveries: [Delivery], time: Minute) -> Stock {
  var later = stock
  for delivery in deliveries {
    if delivery.due <= time { later.add(delivery.supply, delivery.amount) }
  }

  later
}

type Taken = [Int; cauldron_count]

// How far one sitting is provided for at each site. `sent` counts only the food that has left, and
// `needs` counts what's still `to_send` as well. `foods` has both kinds. `taken` is how many
// portions would be sent from each cauldron.
pub type Cover {
  pub readonly sitting: Sitting,
  pub readonly needs: List<Need>,
  pub readonly foods: List<Food>,
  taken: Taken = [0; cauldron_count],
  sent: List<Need>,
  to_send: List<Shipment> = [],
}

fn Cover.new(sitting: Sitting, sent: [Need], foods: [Food]) -> Cover {
  Cover { sitting, needs: sent, foods, sent }
}

pub fn Cover.gap(self) -> Int { gap_in(@needs) }

fn gap_in(needs: [Need]) -> Int { people(needs) - provided(needs) }

// How many of the people who have nothing coming this food would reach in time.
pub fn Cover.reach(self, kitchen: Kitchen, food: Food) -> Int {
  gap_in(within(@needs, kitchen.reach_of(food, @sitting)))
}

// How many more people would eat if there were no end of this food. Some may be beyond its reach,
// and be fed from a cauldron that allows for it.
pub fn Cover.gain(self, kitchen: Kitchen, cauldron: CauldronId, food: Food) -> Int {
  reaches = kitchen.reach_of(food, @sitting)
  if sites_in(reaches) == 0 or @to_send.all(it => sites_in(it.reaches) <= sites_in(reaches)) {
    return @reach(kitchen, food)
  }

  plenty = Shipment { cauldron, food: Food { ..food, portions: people(@needs) }, reaches }
  @gap() - gap_in(after_sending(kitchen, @sent, @to_send + [plenty]).0)
}

// A batch can change the shares of those that were added before it, unless it leaves after them all
// and gets as far.
pub fn Cover.add(edit self, kitchen: Kitchen, cauldron: CauldronId, food: Food) {
  batch = Shipment { cauldron, food, reaches: kitchen.reach_of(food, @sitting) }
  is_on_top = @to_send.all(
    it => (it.food.ready_at, it.cauldron) < (food.ready_at, cauldron)
      and sites_in(it.reaches) <= sites_in(batch.reaches)
  )
  @foods.push(food)
  @to_send.push(batch)
  (needs, taken) = if is_on_top {
    after_sending(kitchen, @needs, [batch])
  } else {
    after_sending(kitchen, @sent, @to_send)
  }

  @needs = needs
  if is_on_top { @taken[cauldron] = taken[cauldron] } else { @taken = taken }
}

// Counts the food that's ready by `time` as sent, so that later batches don't share it out again.
pub fn Cover.send_by(edit self, kitchen: Kitchen, time: Minute) {
  is_all_ready = @to_send.all(it => it.food.ready_at <= time)
  @sent = if is_all_ready { @needs } else { after_sending(kitchen, @sent, @to_send, until: time).0 }
  @to_send.retain(it => it.food.ready_at > time)
}

// When the food that this counts on from a cauldron will be ready.
pub fn Cover.ready_at(self, cauldron: CauldronId) -> Minute? {
  @to_send.first_where(it => it.cauldron == cauldron)?.food.ready_at
}

// Shares the food out as the kitchen would, at the times and in the order that the advice gives.
fn after_sending(
  kitchen: Kitchen,
  sent: [Need],
  to_send: [Shipment],
  until: Minute = day_ends,
) -> (List<Need>, Taken) {
  var needs: List<Need> = copy sent, taken: Taken = [0; cauldron_count]
  for next in to_send.sorted_by(it => (it.food.ready_at, it.cauldron)) {
    if next.food.ready_at > until { break }
    leaves_at = max(kitchen.now, next.food.ready_at)
    on_burner = to_send.filter(it => is_on_burner(kitchen, it, leaves_at))
    in_reach = within(needs, next.reaches)
    allowed = Allowance(in_reach, next.reaches, on_burner).needs
    shares = share_on_top(next.food.portions, in_reach, allowed)
    needs = with_shares(needs, shares)
    taken[next.cauldron] += shares.sum()
  }

  (needs, taken)
}

// Of the jobs that are due together, sending comes first. So a batch that's still to be lit isn't
// on the burner for food that leaves in the same minute.
fn is_on_burner(kitchen: Kitchen, batch: Shipment, time: Minute) -> Bool {
  is_lit = kitchen.cauldrons[batch.cauldron] is :filled(_)
  (is_lit or batch.food.ready_at - batch.food.recipe.cook < time) and time < batch.food.ready_at
}

// When to light the burner. Food is best ready an hour before the sitting, which leaves time for
// the drive, unless it would then have less than a quarter of an hour left when the sitting opens.
pub fn time_to_cook(kitchen: Kitchen, recipe: Recipe, sitting: Sitting) -> Minute {
  claim if kitchen.now % tick == 0 { result % tick == 0 }

  var lead = min(60, kitchen.holding - 15)

  // A drive of two and a half hours or more needs a longer lead, to be there before the close.
  for camp in kitchen.camps {
    if camp.headcount > 0 and camp.travel <= kitchen.holding {
      lead = max(lead, camp.travel + tick - (sitting.closes - sitting.opens))
    }
  }

  max(kitchen.now, sitting.opens - lead / tick * tick - recipe.cook)
}

// Whether a batch that went on the burner now would be past its time when the sitting opens.
pub fn is_too_soon(kitchen: Kitchen, recipe: Recipe, sitting: Sitting) -> Bool {
  kitchen.now + recipe.cook + kitchen.holding < sitting.opens
}

fn food_from(kitchen: Kitchen, cauldron: Cauldron, sitting: Sitting) -> Food? {
  match cauldron {
    :empty => none
    :filled(food) => food
    :soaking(portions, until) => {
      lit_at = max(until, time_to_cook(kitchen, :beans, sitting))
      Food { recipe: :beans, portions, ready_at: lit_at + Recipe.beans.cook }
    }
  }
}

// There's a cover for each sitting that's left. A cauldron's purpose is the first sitting that can
// use what's in it, and what's left of it then goes to the next, if it will keep.
pub data Outlook { covers: List<Cover>, purposes: List<Sitting?> }

pub fn Outlook.new(kitchen: Kitchen) -> Outlook {
  var outlook = Outlook { covers: [], purposes: List<Sitting?>.filled(cauldron_count, none) }
  for sitting in sittings_left(kitchen.now) {
    var cover = already_sent(kitchen, sitting)
    var foods = List<(CauldronId, Food)>()
    for id, cauldron in kitchen.cauldrons {
      food = food_from(kitchen, cauldron, outlook.purposes[id] else sitting) else continue
      portions = food.portions - outlook.covers.sum(earlier => earlier.taken[id])
      if portions > 0 { foods.push((id, Food { ..food, portions })) }
    }

    for (id, food) in foods.sorted_by(it => it.1.ready_at) {
      if cover.gain(kitchen, id, food) == 0 { continue }
      cover.add(kitchen, id, food)
      if outlook.purposes[id] is none { outlook.purposes[id] = sitting }
    }

    outlook.covers.push(cover)
  }

  outlook
}

fn already_sent(kitchen: Kitchen, sitting: Sitting) -> Cover {
  camps = kitchen.camps.map(camp => camp_at(kitchen, camp, sitting))
  Cover(
    sitting,
    camps.map(camp => camp.need(sitting, kitchen.holding)),
    camps.flat_map(camp => camp.loads.map(load => load.food)),
  )
}

// At a later sitting, a site has just the food that will be left over and still good.
fn camp_at(kitchen: Kitchen, camp: Camp, sitting: Sitting) -> Camp {
  current = current_sitting(kitchen.now) else return camp
  if sitting == current { return camp }
  var later = camp
  if camp.loads.any(load => load.is_in_time(sitting, kitchen.holding)) {
    later.serve_out(current, kitchen.now, kitchen.holding)
  }

  later.end_sitting()
  later.loads.retain(load => load.is_in_time(sitting, kitchen.holding))
  later
}

// How many more would eat at a sitting once a batch is started. If the batch isn't served there,
// that comes of what it does to other food.
pub data Gain { sitting: Sitting, more: Int, is_served: Bool }

// There's a gain for each sitting that's left.
pub fn gains_from(id: CauldronId, before: Kitchen, after: Kitchen) -> List<Gain> {
  (without, with_it) = (Outlook(before).covers, Outlook(after).covers)
  List.filled_by(with_it.size, i => Gain {
    sitting: with_it[i].sitting,
    more: without[i].gap() - with_it[i].gap(),
    is_served: with_it[i].taken[id] > 0,
  })
}

// Portions for the rest of today: those that people need, the most that could be eaten of those
// that have been started, and the most that the stores could still add, now and after the
// deliveries. The figures take it that the beans in `to_throw_out` are thrown out.
// `out_of_reach` counts the people whom no new batch can reach at the current sitting, and who'd go
// without even if all that's under way went to them.
pub data Meals {
  needed: Int,
  started: Int,
  in_store: Capacity,
  on_order: Int,
  is_room_the_limit: Bool = false,
  out_of_reach: Int = 0,
  to_throw_out: List<CauldronId> = [],
}

pub fn Meals.possible(self) -> Int { @started + @in_store.portions }

pub fn Meals.is_short(self) -> Bool { @possible() < @needed or @out_of_reach > 0 }

// Soaking beans hold gas and oil that could make more of a thriftier dish, so this tries throwing
// out each set of them. What's best once the deliveries have come may be another set.
pub fn Meals.new(kitchen: Kitchen, deliveries: [Delivery]) -> Meals {
  var sets: List<List<CauldronId>> = [[]]
  for id, cauldron in kitchen.cauldrons {
    if cauldron is :soaking(_, _) { sets += sets.map(set => set + [id]) }
  }

  ways = sets.map(set => meals_without(kitchen, deliveries, set))
  best = ways.min_by(it => (-it.possible(), it.to_throw_out.size)) else panic("one set is empty")
  delivered = ways.map(it => it.possible() + it.on_order).max() else panic("one set is empty")
  Meals { ..best, on_order: delivered - best.possible(), out_of_reach: out_of_reach(kitchen) }
}

fn meals_without(take kitchen: Kitchen, deliveries: [Delivery], beans: [CauldronId]) -> Meals {
  for id in beans {
    kitchen.throw_out(id) catch _ { panic("soaking beans can always be thrown out") }
  }

  // There's a need for each site at each sitting that's left.
  needs = sittings_left(kitchen.now).flat_map(sitting => already_sent(kitchen, sitting).needs)
  eaten = kitchen.camps.sum(camp => camp.fed)
  nearest = kitchen.camps.map(camp => camp.travel).min() else panic("a kitchen has sites")

  // The last meal is served a tick before the day ends.
  last_van = day_ends - tick - nearest
  minutes = last_van - kitchen.now
  room = kitchen.cauldrons.sum(cauldron => room_in(cauldron, kitchen.now, last_van))
  by_supplies = kitchen.stock.capacity(minutes: minutes)
  is_room_the_limit = room <= by_supplies.portions
  in_store = if is_room_the_limit { Capacity { portions: room } } else { by_supplies }
  delivered =
    stock_by(kitchen.stock, deliveries, last_van - quickest_cook).capacity(minutes: minutes)
  Meals {
    needed: people(needs) - eaten,
    started: provided(needs) - eaten + most_from_cauldrons(kitchen, needs, 0, []),
    in_store,
    on_order: min(delivered.portions, room) - in_store.portions,
    is_room_the_limit,
    to_throw_out: beans,
  }
}

// The most of the day's needs that these batches could meet, with the cauldrons from `id` on.
// Cooked food counts at every sitting that it would keep for. Beans are lit for just one, and
// wouldn't keep for another.
fn most_from_cauldrons(kitchen: Kitchen, needs: [Need], id: Int, batches: [Shipment]) -> Int {
  if id == cauldron_count { return most_fed(needs, batches) }
  sittings = sittings_left(kitchen.now)
  var choices = List<Shipment>()
  for sitting in sittings {
    food = food_from(kitchen, kitchen.cauldrons[id], sitting) else continue
    if sites_in(kitchen.reach_of(food, sitting)) == 0 or choices.any(it => it.food == food) {
      continue
    }

    reaches = sittings.flat_map(it => kitchen.reach_of(food, it))
    choices.push(Shipment { cauldron: id, food, reaches })
  }

  choices.map(it => most_from_cauldrons(kitchen, needs, id + 1, batches + [copy it])).max()
    else most_from_cauldrons(kitchen, needs, id + 1, batches)
}

// How many portions of the quickest dish a cauldron could have ready by `time`. Whatever is in it
// could be thrown out, unless it's on the burner.
fn room_in(cauldron: Cauldron, now: Minute, time: Minute) -> Int {
  free_at = if cauldron is :filled(food) { max(now, food.ready_at) } else { now }
  max(time - free_at, 0) / quickest_cook * cauldron_size
}

fn out_of_reach(kitchen: Kitchen) -> Int {
  sitting = current_sitting(kitchen.now) else return 0
  is_too_far = kitchen.camps.map(
    camp => kitchen.now + quickest_cook + camp.travel >= sitting.closes
      or camp.travel > kitchen.holding
  )
  far = within(already_sent(kitchen, sitting).needs, is_too_far)
  var batches = List<Shipment>()
  for id, cauldron in kitchen.cauldrons {
    food = food_from(kitchen, cauldron, sitting) else continue
    batches.push(Shipment { cauldron: id, food, reaches: kitchen.reach_of(food, sitting) })
  }

  gap_in(far) - most_fed(far, batches)
}
