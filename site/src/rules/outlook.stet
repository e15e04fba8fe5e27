// The forecast: who will be fed by the food that's under way.
import ./allowance { Allowance, Shipment, share_on_top, sites_in, with_shares, within }
import ./camp { Camp }
import ./cauldron { CauldronId, cauldron_count }
import ./clock { Minute, Sitting, current_sitting, day_ends, sittings_left }
import ./food { Food }
import ./kitchen { Kitchen }
import ./sharing { Need, people, unprovided }
import ./timing { food_from }

type Taken = [Int; cauldron_count]

// How far one sitting is provided for at each site. `sent` counts only the food that has left, and
// `needs` counts what's still `to_send` as well. `foods` has both kinds. `taken` is how many
// portions would be sent from each cauldron.
pub type Cover {
  pub readonly sitting: Sitting,
  pub readonly needs: List<Need>,
  pub readonly foods: List<Food>,
  taken: Taken = [0; cauldron_count],
  sent: List<Need>,
  to_send: List<Shipment> = [],
}

fn Cover.new(sitting: Sitting, sent: [Need], foods: [Food]) -> Cover {
  Cover { sitting, needs: sent, foods, sent }
}

pub fn Cover.gap(self) -> Int { unprovided(@needs) }

// How many of the people who have nothing coming this food would reach in time.
pub fn Cover.reach(self, kitchen: Kitchen, food: Food) -> Int {
  unprovided(within(@needs, kitchen.reach_of(food, @sitting)))
}

// How many more people would eat if there were no end of this food. Some may be beyond its reach,
// and be fed from a cauldron that allows for it.
pub fn Cover.gain(self, kitchen: Kitchen, cauldron: CauldronId, food: Food) -> Int {
  reaches = kitchen.reach_of(food, @sitting)
  if sites_in(reaches) == 0 or @to_send.all(it => sites_in(it.reaches) <= sites_in(reaches)) {
    return @reach(kitchen, food)
  }

  plenty = Shipment { cauldron, food: Food { ..food, portions: people(@needs) }, reaches }
  @gap() - unprovided(after_sending(kitchen, @sent, @to_send + [plenty]).0)
}

// A batch can change the shares of those that were added before it, unless it leaves after them all
// and gets as far.
pub fn Cover.add(edit self, kitchen: Kitchen, cauldron: CauldronId, food: Food) {
  batch = Shipment { cauldron, food, reaches: kitchen.reach_of(food, @sitting) }
  changes_no_shares = @to_send.all(
    it => (it.food.ready_at, it.cauldron) < (food.ready_at, cauldron)
      and sites_in(it.reaches) <= sites_in(batch.reaches)
  )
  @foods.push(food)
  @to_send.push(batch)
  (needs, taken) = if changes_no_shares {
    after_sending(kitchen, @needs, [batch])
  } else {
    after_sending(kitchen, @sent, @to_send)
  }

  @needs = needs
  if changes_no_shares { @taken[cauldron] = taken[cauldron] } else { @taken = taken }
}

// Counts the food that's ready by `time` as sent, so that later batches don't share it out again.
pub fn Cover.send_by(edit self, kitchen: Kitchen, time: Minute) {
  is_all_ready = @to_send.all(it => it.food.ready_at <= time)
  @sent = if is_all_ready { @needs } else { after_sending(kitchen, @sent, @to_send, until: time).0 }
  @to_send.retain(it => it.food.ready_at > time)
}

// When the food that this counts on from a cauldron will be ready.
pub fn Cover.ready_at(self, cauldron: CauldronId) -> Minute? {
  @to_send.first_where(it => it.cauldron == cauldron)?.food.ready_at
}

// Shares the food out as the kitchen would, at the times and in the order that the advice gives.
fn after_sending(
  kitchen: Kitchen,
  sent: [Need],
  to_send: [Shipment],
  until: Minute = day_ends,
) -> (List<Need>, Taken) {
  var needs: List<Need> = copy sent, taken: Taken = [0; cauldron_count]
  for next in to_send.sorted_by(it => (it.food.ready_at, it.cauldron)) {
    if next.food.ready_at > until { break }
    leaves_at = max(kitchen.now, next.food.ready_at)
    on_burner = to_send.filter(it => is_on_burner(kitchen, it, leaves_at))
    in_reach = within(needs, next.reaches)
    allowed = Allowance(in_reach, next.reaches, on_burner).needs
    shares = share_on_top(next.food.portions, in_reach, allowed)
    needs = with_shares(needs, shares)
    taken[next.cauldron] += shares.sum()
  }

  (needs, taken)
}

// Of the jobs that are due together, sending comes first. So a batch that's still to be lit isn't
// on the burner for food that leaves in the same minute.
fn is_on_burner(kitchen: Kitchen, batch: Shipment, time: Minute) -> Bool {
  is_lit = kitchen.cauldrons[batch.cauldron] is :filled(_)
  (is_lit or batch.food.ready_at - batch.food.recipe.cook < time) and time < batch.food.ready_at
}

// There's a cover for each sitting that's left. A cauldron's purpose is the first sitting that can
// use what's in it, and what's left of it then goes to the next, if it will keep.
pub data Outlook { covers: List<Cover>, purposes: List<Sitting?> }

pub fn Outlook.new(kitchen: Kitchen) -> Outlook {
  var outlook = Outlook { covers: [], purposes: List<Sitting?>.filled(cauldron_count, none) }
  for sitting in sittings_left(kitchen.now) {
    var cover = already_sent(kitchen, sitting)
    var foods = List<(CauldronId, Food)>()
    for id, cauldron in kitchen.cauldrons {
      food = food_from(kitchen, cauldron, outlook.purposes[id] else sitting) else continue
      portions = food.portions - outlook.covers.sum(earlier => earlier.taken[id])
      if portions > 0 { foods.push((id, Food { ..food, portions })) }
    }

    for (id, food) in foods.sorted_by(it => it.1.ready_at) {
      if cover.gain(kitchen, id, food) == 0 { continue }
      cover.add(kitchen, id, food)
      if outlook.purposes[id] is none { outlook.purposes[id] = sitting }
    }

    outlook.covers.push(cover)
  }

  outlook
}

// How far a sitting is provided for by the food that has left the kitchen.
pub fn already_sent(kitchen: Kitchen, sitting: Sitting) -> Cover {
  camps = kitchen.camps.map(camp => camp_at(kitchen, camp, sitting))
  Cover(
    sitting,
    camps.map(camp => camp.need(sitting, kitchen.holding)),
    camps.flat_map(camp => camp.loads.map(load => load.food)),
  )
}

// At a later sitting, a site has just the food that will be left over and still good.
fn camp_at(kitchen: Kitchen, camp: Camp, sitting: Sitting) -> Camp {
  current = current_sitting(kitchen.now) else return camp
  if sitting == current { return camp }
  var later = camp
  if camp.loads.any(load => load.is_in_time(sitting, kitchen.holding)) {
    later.serve_out(current, kitchen.now, kitchen.holding)
  }

  later.end_sitting()
  later.loads.retain(load => load.is_in_time(sitting, kitchen.holding))
  later
}

// How many more would eat at a sitting once a batch is started. If the batch isn't served there,
// that comes of what it does to other food.
pub data Gain { sitting: Sitting, more: Int, is_served: Bool }

// There's a gain for each sitting that's left.
pub fn gains_from(id: CauldronId, before: Kitchen, after: Kitchen) -> List<Gain> {
  (without, with_it) = (Outlook(before).covers, Outlook(after).covers)
  List.filled_by(with_it.size, i => Gain {
    sitting: with_it[i].sitting,
    more: without[i].gap() - with_it[i].gap(),
    is_served: with_it[i].taken[id] > 0,
  })
}
