// How the kitchen divides a cauldron among the sites, and which cauldron has to go first. Nothing
// here changes the kitchen. `send` acts on the answers.
part of kitchen

// What each site needs of this food if it leaves now. One that it can't reach in time needs none.
pub fn Kitchen.needs_for(self, food: Food) -> List<Need> {
  claim result.size == @camps.size

  // No site is left out if the food could be served there, still good, before the sitting closes.
  claim if current_sitting(@now) is some(sitting) {
    every i, camp in @camps {
      served_at = max(@now + camp.travel, sitting.opens)
      if served_at < sitting.closes and served_at - food.ready_at <= @holding {
        result[i].headcount == camp.headcount
      }
    }
  }

  // Such a site is counted with just what it has, and no other site is counted at all.
  claim every i, camp in @camps {
    if current_sitting(@now) is some(sitting)
        and can_be_eaten(food.ready_at, @now + camp.travel, sitting, @holding) {
      result[i].headcount == camp.headcount
        and result[i].has == provided_for(camp, sitting, @holding)
    } else {
      result[i].headcount == 0
    }
  }

  @camps.map(camp => {
    if current_sitting(@now) is some(sitting)
        and camp.load_of(food, @now).is_in_time(sitting, @holding) {
      camp.need(sitting, @holding)
    } else {
      Need { headcount: 0, has: 0 }
    }
  })
}

// How many portions each site would get if this food left now.
pub fn Kitchen.shares_of(self, food: Food) -> List<Size> {
  claim result.size == @camps.size and result.sum() <= food.portions

  // If there's nothing to allow for, all that `share` claims is true of the kitchen's shares.
  claim if every camp in @camps { not can_wait(self, camp, food) } {
    result == share(food.portions, @needs_for(food))
  }

  // No site gets food that would be past its time when the van got there.
  claim every i, camp in @camps {
    result[i] == 0 or @now + camp.travel - food.ready_at <= @holding
  }

  // No site gets food that it couldn't serve at this sitting, or that nobody there is left to eat.
  claim every i, camp in @camps { result[i] <= could_use(self, camp, food) }

  // None is kept back while anyone whom it could reach has nothing coming.
  claim if result.sum() < food.portions {
    every i, camp in @camps { result[i] == could_use(self, camp, food) }
  }

  // No site that could use it is passed over for a better fed one, give or take a portion each,
  // unless it can wait for what's on the burner.
  claim if current_sitting(@now) is some(sitting) {
    every i, camp in @camps {
      every j, other in @camps {
        if result[i] > 0 and could_use(self, other, food) > 0 and not can_wait(self, other, food) {
          (provided_for(camp, sitting, @holding) + result[i] - 1) * other.headcount
            < (provided_for(other, sitting, @holding) + result[j] + 1) * camp.headcount
        }
      }
    }
  }

  // While a site that can't wait is left short, no portion goes where it would leave food that's on
  // the burner with nobody to eat it.
  claim every i, camp in @camps {
    if result[i] < could_use(self, camp, food) and not can_wait(self, camp, food) {
      every cauldron in @cauldrons {
        if cauldron is :filled(later) and is_allowed_for(self, later, food) {
          leaves_room(result, @needs_for(food), sites_reached(self, later), later.portions)
        }
      }
    }
  }

  needs = @needs_for(food)
  allowed = @allowance_for(food).needs
  shares = share_on_top(food.portions, needs, allowed)
  prove every cauldron in @cauldrons {
    if cauldron is :filled(later)
        and is_allowed_for(self, later, food)
        and (every i, need in allowed { need.has + shares[i] <= need.headcount }) {
      leaves_room(shares, needs, sites_reached(self, later), later.portions)
    }
  } by {
    if cauldron is :filled(later) {
      counting_leaves_room(shares, needs, allowed, sites_reached(self, later), later.portions)
    }
  }

  shares
}

// The cauldrons on the burner that this food's shares rely on, if they change those at all.
pub fn Kitchen.relied_on_by(self, food: Food) -> List<CauldronId> {
  if @shares_of(food) == share(food.portions, @needs_for(food)) { return [] }
  @allowance_for(food).cauldrons.sorted()
}

fn Kitchen.allowance_for(self, food: Food) -> Allowance {
  claim is_on_top(result.needs, @needs_for(food))
  claim every i, camp in @camps {
    can_wait(self, camp, food) or result.needs[i] == @needs_for(food)[i]
  }

  claim every cauldron in @cauldrons {
    if cauldron is :filled(later) and is_allowed_for(self, later, food) {
      is_counted(result.needs, @needs_for(food), sites_reached(self, later), later.portions)
    }
  }

  needs = @needs_for(food)
  sitting = current_sitting(@now) else return Allowance { needs, cauldrons: [] }
  var on_burner = List<Shipment>()
  for cauldron in 0..cauldron_count {
    if @cauldrons[cauldron] is :filled(later) and @now < later.ready_at {
      on_burner.push(Shipment { cauldron, food: later, reaches: @reach_of(later, sitting) })
    }
  }

  Allowance(needs, @reach_of(food, sitting), on_burner)
}

// Whether each site could be served this food at a sitting, if it left as soon as it could, on the
// present roads.
pub fn Kitchen.reach_of(self, food: Food, sitting: Sitting) -> List<Bool> {
  claim result.size == @camps.size
  claim every i, camp in @camps {
    result[i]
      == can_be_eaten(food.ready_at, max(@now, food.ready_at) + camp.travel, sitting, @holding)
  }

  claim if sitting == current_sitting(@now) {
    identical(result, sites_reached(self, food))
      and sites_in(result) == @camps.count(camp => will_reach(self, food, camp))
  }

  @camps.map(camp => camp.load_of(food, max(@now, food.ready_at)).is_in_time(sitting, @holding))
}

// The oldest of the cauldrons that have to be sent, or thrown out, before this cooked food may go.
pub fn Kitchen.to_send_before(self, food: Food) -> CauldronId? {
  claim match result {
    some(id) => goes_before(self, @cauldrons[id], food)
    none => every cauldron in @cauldrons { not goes_before(self, cauldron, food) }
  }

  var oldest: CauldronId? = none, ready_at = food.ready_at
  for id in 0..cauldron_count {
    if @cauldrons[id] is :filled(other)
        and other.ready_at < ready_at
        and @feeds_only_nearer(other, food) {
      oldest = id
      ready_at = other.ready_at
    }
  }

  oldest
}

// Whether someone needs the older food, and it can't reach a site that the newer can.
fn Kitchen.feeds_only_nearer(self, older: Food, newer: Food) -> Bool {
  require older.ready_at < newer.ready_at
  claim result == goes_before(self, :filled(older), newer)

  near = @needs_for(older)
  far = @needs_for(newer)
  if near.all(need => need.has == need.headcount) { return false }
  for i, need in near {
    if need.headcount < far[i].headcount { return true }
  }

  false
}
