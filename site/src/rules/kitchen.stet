// The kitchen and its tent sites at one moment, and every step that changes them: first the
// coordinator's moves, then the clock, and then the news. dividing.stet works out a cauldron's
// shares, and kitchen_proof.stet has the terms that the claims use.
import ./allowance { Allowance, Shipment, share_on_top, sites_in }
import ./allowance_proof { counting_leaves_room, is_counted, is_on_top, leaves_room }
import ./camp { Camp, Site, SiteId, can_be_eaten, cooked_at, is_rerouted, provided_for, servable }
import ./cauldron { BatchSize, Cauldron, CauldronId, cauldron_count, cauldron_size, may_become }
import ./clock { Minute, Sitting, current_sitting, tick }
import ./food { Food, Holding }
import ./kitchen_proof {
  can_feed, can_pour, can_wait, could_use, goes_before, is_allowed_for, is_mix_of, is_wanted,
  portions_in, portions_of, set_aside, sites_reached, will_reach,
}
import ./recipes { Recipe, Supply }
import ./sharing { Need, share }
import ./stock { Stock }

part dividing

pub type Refusal =
  | in_use
  | short_of(Supply)
  | not_soaked
  | not_ready
  | nobody_to_feed
  | older_first(CauldronId)
  | cannot_pour

// How one site did at a sitting that has closed. `fed` counts those who ate and then left too.
pub data Tally { sitting: Sitting, site: SiteId, fed: Size, missed: Size }

// A cauldron that another can be poured into, and the one batch that it would then hold.
pub data Pour { key into: CauldronId, mixed: Food }

// `started`, `served` and `wasted` count portions since the day began.
pub type Kitchen {
  pub readonly now: Minute,
  pub readonly holding: Holding,
  pub readonly stock: Stock,
  pub readonly cauldrons: [Cauldron; cauldron_count] = [Cauldron.empty; cauldron_count],
  pub readonly camps: List<Camp>,
  pub readonly started: Int = 0,
  pub readonly served: Int = 0,
  pub readonly wasted: Int = 0,
  pub readonly tallies: List<Tally> = [],
}
  // Food that's past its holding time is never in a cauldron, on the road or at a site.
  claim every cauldron in @cauldrons {
    if cauldron is :filled(food) { @now - food.ready_at <= @holding }
  }
  claim every camp in @camps {
    every load in camp.loads { @now - load.food.ready_at <= @holding }
  }

  // Those ages are true ones. Food is dated as it's cooked, and no step changes that date, in a
  // cauldron or after it has left. Only `pour` does, and it claims that no food gets younger.
  claim every method except [pour] {
    every id in 0..cauldron_count { may_become(old @cauldrons[id], @cauldrons[id], @now) }
  }
  claim every method except [send] {
    @camps.size == (old @camps).size and every i, camp in old @camps {
      every minute: Minute { cooked_at(@camps[i], minute) <= cooked_at(camp, minute) }
    }
  }

  // Nor does a step turn the clock back, or change the holding time unasked.
  claim every pub method except [advance] { @now == old @now }
  claim every pub method except [set_holding] { @holding == old @holding }

  // Only news of a road changes how long a drive takes, or when a van that has left gets there.
  claim every method except [change_road] {
    every i, camp in old @camps { @camps[i].travel == camp.travel }
  }
  claim every method except [send, change_road] {
    every i, camp in old @camps {
      every load in @camps[i].loads {
        any was in camp.loads {
          was.arrives_at == load.arrives_at and was.food.ready_at == load.food.ready_at
        }
      }
    }
  }

  // Every portion is in a cauldron, out for serving, served or thrown out.
  claim @started
    == @cauldrons.sum(cauldron => cauldron.portions()) + @camps.sum(portions_in) + @served + @wasted

  // Every meal that's served is in a tally, or is counted at its site until the sitting closes.
  claim @served == @tallies.sum(tally => tally.fed) + @camps.sum(camp => camp.served())

  // Nobody is counted as fed, or as having come or gone, but by the two steps that say how.
  claim every pub method except [advance, change_headcount] {
    @served == old @served and every i, camp in old @camps {
      @camps[i].fed == camp.fed and @camps[i].headcount == camp.headcount
    }
  }
  claim every camp in @camps { camp.fed <= camp.headcount }

  // A cauldron's good food is thrown out only when the coordinator asks for that.
  claim every pub method except [send, throw_out, pour] {
    every id, cauldron in old @cauldrons {
      if cauldron is :filled(food) and @now - food.ready_at <= @holding {
        @cauldrons[id] == cauldron
      }
    }
  }

  // Nor are beans, however long they wait to be lit.
  claim every pub method except [light, throw_out] {
    every id, cauldron in old @cauldrons {
      if cauldron is :soaking(_, _) { @cauldrons[id] == cauldron }
    }
  }

  // A cauldron gains portions only by a batch, which has to take their supplies, or from another.
  claim every pub method except [start, pour] {
    every id, cauldron in old @cauldrons { @cauldrons[id].portions() <= cauldron.portions() }
  }

  // No cauldron ever overflows.
  claim every cauldron in @cauldrons { cauldron.portions() <= 300 }

  // What's on hand changes only by a batch, a delivery, a loss or throwing out beans.
  claim every method except [start, deliver, lose, throw_out] { @stock == old @stock }

  // Only a delivery adds to what's on hand and in soaking batches, taken together. So no batch ever
  // gives back more than it took.
  claim every pub method except [deliver] {
    every supply: Supply {
      @stock.of(supply) + @cauldrons.sum(it => set_aside(it, supply))
        <= old @stock.of(supply) + (old @cauldrons).sum(it => set_aside(it, supply))
    }
  }

  // A cauldron is free as soon as its last portion has gone.
  claim every cauldron in @cauldrons {
    if cauldron is :filled(food) { food.portions > 0 }
  }

pub fn Kitchen.new(now: Minute, holding: Holding, stock: Stock, sites: [Site]) -> Kitchen {
  claim result.now == now and result.holding == holding and result.stock == stock
  claim result.camps.size == sites.size
  claim every i, camp in result.camps {
    camp.site == i and camp.headcount == sites[i].people and camp.travel == sites[i].drive
  }

  camps = List.filled_by(sites.size, site => Camp {
    site,
    headcount: sites[site].people,
    travel: sites[site].drive,
  })

  Kitchen { now, holding, stock, camps }
}

// The meals that were missed at the sittings that have closed.
pub fn Kitchen.missed(self) -> Int { @tallies.sum(tally => tally.missed) }

// Puts a batch on the burner, or in to soak. Beans have their gas and cooking water set aside now
// too, so that they can't be left soaked with nothing to cook them.
pub fn Kitchen.start(edit self, id: CauldronId, recipe: Recipe, portions: BatchSize) {
  spec is_on_hand = every supply: Supply {
    recipe.takes(supply) * portions <= old @stock.of(supply)
  }

  claim succeeds == (is_on_hand and old @cauldrons[id] == :empty)
  claim if fails { identical(self, old self) }
  claim if succeeds {
    every supply: Supply {
      @stock.of(supply) == old @stock.of(supply) - recipe.takes(supply) * portions
    }
  }

  // Dry beans soak for eight hours.
  claim if succeeds and recipe == :beans {
    @cauldrons[id] is :soaking(_, until) and until == @now + 8 * 60
  }

  // Anything else is ready once it has had its time on the burner.
  claim if succeeds and recipe != :beans {
    @cauldrons[id] is :filled(food)
      and food.recipe == recipe
      and food.ready_at == @now + recipe.cook
  }

  claim if succeeds { @cauldrons[id].portions() == portions }

  if @cauldrons[id] != :empty { fail Refusal.in_use }
  if @stock.short_of(recipe, portions) is some(supply) { fail Refusal.short_of(supply) }
  @stock = @stock.after(recipe, portions)
  @started += portions
  @cauldrons[id] = if recipe.soak > 0 {
    :soaking(portions, @now + recipe.soak)
  } else {
    :filled(Food { recipe, portions, ready_at: @now + recipe.cook })
  }
}

// Lights the burner under beans that have had their soak.
pub fn Kitchen.light(edit self, id: CauldronId) {
  claim succeeds == (old @cauldrons[id] is :soaking(_, until) and until <= @now)
  claim if fails { identical(self, old self) }
  claim if succeeds {
    @cauldrons[id] is :filled(food) and food.ready_at == @now + Recipe.beans.cook
  }

  :soaking(portions, soaked_at) = @cauldrons[id] else fail Refusal.not_soaked
  if @now < soaked_at { fail Refusal.not_soaked }
  @cauldrons[id] = :filled(Food { recipe: :beans, portions, ready_at: @now + Recipe.beans.cook })
}

// Sends each site its share of a cauldron. Whatever nobody needs stays in it.
pub fn Kitchen.send(edit self, id: CauldronId) {
  claim if fails { identical(self, old self) }
  claim if succeeds {
    old @cauldrons[id] is :filled(food) and 0 <= @now - food.ready_at <= @holding
  }

  // Food that a site depends on isn't spent on sites that other cooked food could feed: whoever
  // could use this cauldron could use every other one that's waiting to go.
  claim if succeeds and old @cauldrons[id] is :filled(food) {
    every cauldron in old @cauldrons {
      if cauldron is :filled(other) and other.ready_at <= @now and is_wanted(old self, other) {
        every camp in old @camps {
          could_use(old self, camp, food) <= could_use(old self, camp, other)
        }
      }
    }
  }

  // Cooked food is refused only if nobody could use it, or older food has to go first.
  claim if old @cauldrons[id] is :filled(food) and food.ready_at <= @now {
    succeeds
      == (is_wanted(old self, food)
        and every other in old @cauldrons { not goes_before(old self, other, food) })
  }

  // What leaves for each site is exactly its share, and the cauldron keeps the rest.
  claim if succeeds and old @cauldrons[id] is :filled(food) {
    due = (old self).shares_of(food)
    @cauldrons[id].portions() == food.portions - due.sum()
      and every i, camp in old @camps { portions_in(@camps[i]) == portions_in(camp) + due[i] }
  }

  claim every other, cauldron in old @cauldrons { other == id or @cauldrons[other] == cauldron }

  // Each site's share has the cauldron's date, and what was there already keeps its own.
  claim if succeeds and old @cauldrons[id] is :filled(food) {
    due = (old self).shares_of(food)
    every i, camp in old @camps {
      every minute: Minute {
        cooked_at(@camps[i], minute)
          == cooked_at(camp, minute) + if minute == food.ready_at { due[i] } else { 0 }
      }
    }
  }

  // Any new load is of that date, and is due after the whole of its drive.
  claim if succeeds and old @cauldrons[id] is :filled(food) {
    every i, camp in old @camps {
      every load in @camps[i].loads {
        camp.loads.has(load)
          or (load.food.ready_at == food.ready_at and load.arrives_at == @now + camp.travel)
      }
    }
  }

  food = @cauldrons[id].ready_food(@now) else fail Refusal.not_ready
  shares = @shares_of(food)
  left = food.portions - shares.sum()
  if left == food.portions { fail Refusal.nobody_to_feed }
  if @to_send_before(food) is some(older) { fail Refusal.older_first(older) }

  for i, portions in shares {
    invariant @camps.sum(portions_in) == (old @camps).sum(portions_in) + shares[..i].sum()

    if portions > 0 {
      @camps[i].receive(@camps[i].load_of(Food { ..food, portions }, @now))
    }
  }

  @cauldrons[id] = if left == 0 { :empty } else { :filled(Food { ..food, portions: left }) }
}

// Frees a cauldron by throwing out its cooked food, or its soaking beans. The gas and oil that were
// set aside for those go back to the stores.
pub fn Kitchen.throw_out(edit self, id: CauldronId) {
  claim succeeds == match old @cauldrons[id] {
    :empty => false
    :soaking(_, _) => true
    :filled(food) => food.ready_at <= @now
  }

  claim if fails { identical(self, old self) }
  claim every other, cauldron in old @cauldrons {
    @cauldrons[other] == if succeeds and other == id { :empty } else { cauldron }
  }

  claim if succeeds { @wasted == old @wasted + old @cauldrons[id].portions() }
  claim every supply: Supply {
    returned = if supply is :gas | :oil { set_aside(old @cauldrons[id], supply) } else { 0 }
    @stock.of(supply) == old @stock.of(supply) + returned
  }

  if @cauldrons[id] is :soaking(portions, _) {
    @stock.add(:gas, Recipe.beans.takes(:gas) * portions)
    @stock.add(:oil, Recipe.beans.takes(:oil) * portions)
  } else if @cauldrons[id].ready_food(@now) is none {
    fail Refusal.not_ready
  }

  @wasted += @cauldrons[id].portions()
  @cauldrons[id] = :empty
}

// Frees a cauldron by tipping its cooked food into another of the same dish.
pub fn Kitchen.pour(edit self, from: CauldronId, into: CauldronId) {
  claim succeeds == can_pour(old self, from, into)
  claim if fails { identical(self, old self) }
  claim if succeeds {
    @cauldrons[from] == :empty
      and @cauldrons[into] is :filled(mixed)
      and is_mix_of(mixed, old @cauldrons[from], old @cauldrons[into])
  }

  // The clock, the stores, the sites, the counts and the other cauldrons are left alone.
  claim identical(self, Kitchen { ..old self, cauldrons: @cauldrons })
  claim every id, cauldron in old @cauldrons {
    id == from or id == into or @cauldrons[id] == cauldron
  }

  // No portion is lost, made or passed off as another dish.
  claim every dish: Recipe {
    @cauldrons.sum(it => portions_of(it, dish)) == (old @cauldrons).sum(it => portions_of(it, dish))
  }

  // Wherever a portion ends up, it can't be served any later than it could have been.
  claim every id, cauldron in old @cauldrons {
    if cauldron is :filled(was) {
      now_in = if succeeds and id == from { into } else { id }
      @cauldrons[now_in] is :filled(food) and food.ready_at <= was.ready_at
    }
  }

  mixed = @after_pouring(from, into) else fail Refusal.cannot_pour
  @cauldrons[from] = :empty
  @cauldrons[into] = :filled(mixed)
}

// Every cauldron that can take this one's food, in order.
pub fn Kitchen.pours_from(self, from: CauldronId) -> List<Pour> {
  claim every into in 0..cauldron_count {
    can_pour(self, from, into) == any it in result { it.into == into }
  }

  claim every it in result { is_mix_of(it.mixed, @cauldrons[from], @cauldrons[it.into]) }

  var pours = List<Pour>()
  for into in 0..cauldron_count {
    if @after_pouring(from, into) is some(mixed) { pours.push(Pour { into, mixed }) }
  }

  pours
}

// The batch that `into` would hold if `from` were poured into it, or none if it can't be. Once
// they're mixed, the older food can't be told from the newer, so all of it is as old as the older.
fn Kitchen.after_pouring(self, from: CauldronId, into: CauldronId) -> Food? {
  poured = try @cauldrons[from].ready_food(@now)
  held = try @cauldrons[into].ready_food(@now)
  portions = poured.portions + held.portions
  if from == into or poured.recipe != held.recipe or portions > cauldron_size { return none }
  Food { recipe: held.recipe, portions, ready_at: min(poured.ready_at, held.ready_at) }
}

// A shorter holding time applies at once to the food that's already cooked.
pub fn Kitchen.set_holding(edit self, holding: Holding) {
  claim @holding == holding

  @set_time_and_holding(@now, holding)
}

// Moves the clock on by one step.
pub fn Kitchen.advance(edit self) {
  claim @now == old @now + tick

  // People eat only good food, while a sitting is open, and the next sitting starts from nothing.
  claim if current_sitting(old @now) is some(current) {
    every i, camp in old @camps {
      eating = if current.opens <= @now {
        can_feed(camp, camp.headcount, @now, @holding)
      } else {
        0
      }

      @camps[i].headcount == camp.headcount
        and @camps[i].fed == if @now < current.closes { camp.fed + eating } else { 0 }
    }
  }

  // As a sitting closes, the tallies come to all that has been served today.
  claim if current_sitting(old @now) is some(current) and current.closes <= @now {
    @tallies.sum(tally => tally.fed) == @served
  }

  sitting = current_sitting(@now)
  @set_time_and_holding(@now + tick, @holding)
  if sitting is some(current) {
    if current.is_open(@now) { @serve() } else if @now >= current.closes { @close(current) }
  }
}

// Nothing else changes the time or the holding time, so spoiled food is thrown out only here.
fn Kitchen.set_time_and_holding(edit self, now: Minute, holding: Holding) {
  claim @now == now and @holding == holding
  claim every i, camp in old @camps {
    @camps[i].headcount == camp.headcount
      and @camps[i].fed == camp.fed
      and @camps[i].loads.sum(load => servable(load, now, holding))
        == camp.loads.sum(load => servable(load, now, holding))
  }

  for edit cauldron in @cauldrons {
    if cauldron.is_spoiled(now, holding) {
      @wasted += cauldron.portions()
      cauldron = :empty
    }
  }

  for edit camp in @camps { @wasted += camp.clear_out(now, holding) }
  @now = now
  @holding = holding
}

fn Kitchen.serve(edit self) {
  claim @now == old @now and @holding == old @holding
  claim every i, camp in old @camps {
    @camps[i].headcount == camp.headcount
      and @camps[i].fed == camp.fed + can_feed(camp, camp.headcount, @now, @holding)
  }

  for edit camp in @camps { @served += camp.serve(@now, @holding) }
}

fn Kitchen.close(edit self, sitting: Sitting) {
  claim @now == old @now and @holding == old @holding
  claim every i, camp in old @camps {
    identical(@camps[i], Camp { ..camp, fed: 0, fed_and_gone: 0 })
  }

  for edit camp in @camps {
    @tallies.push(Tally { sitting, site: camp.site, fed: camp.served(), missed: camp.waiting() })
    camp.end_sitting()
  }
}

// The rest are things that happen to the kitchen.

pub fn Kitchen.deliver(edit self, supply: Supply, amount: Size) {
  claim every it: Supply {
    @stock.of(it) == old @stock.of(it) + if it == supply { amount } else { 0 }
  }

  @stock.add(supply, amount)
}

pub fn Kitchen.lose(edit self, supply: Supply, amount: Size) {
  claim every it: Supply {
    @stock.of(it) == max(old @stock.of(it) - if it == supply { amount } else { 0 }, 0)
  }

  @stock.lose(supply, amount)
}

// Newcomers don't wait for the next tick, by which the spare food that's counted as theirs may have
// spoiled, or the sitting closed.
pub fn Kitchen.change_headcount(edit self, site: SiteId, change: Int) {
  spec is_open = current_sitting(old @now) is some(current) and current.opens <= old @now
  claim every i, camp in old @camps {
    headcount = if i == site { max(camp.headcount + change, 0) } else { camp.headcount }
    eating = if is_open { can_feed(camp, headcount, @now, @holding) } else { 0 }
    @camps[i].headcount == headcount and @camps[i].fed == min(camp.fed + eating, headcount)
  }

  @camps[site].change_headcount(change)
  if current_sitting(@now) is some(sitting) and sitting.is_open(@now) { @serve() }
}

pub fn Kitchen.change_road(edit self, site: SiteId, travel: Size) {
  claim every i, camp in old @camps {
    if i == site { is_rerouted(camp, @camps[i], travel, @now) } else { @camps[i] == camp }
  }

  @camps[site].change_road(travel, @now)
}
