// How a cauldron's shares allow for later batches that won't get as far.
//
// The nearer sites can wait for those, so the farther ones get more of this cauldron. Nothing is
// reserved: each batch is divided afresh when it's sent. The kitchen and the forecast both divide
// food by these functions.
import ./allowance_proof { gap, gap_at, is_counted, is_on_top }
import ./cauldron { CauldronId }
import ./food { Food }
import ./sharing { Need, share }

// A cauldron's food, and whether each site could be served it at one sitting, if it left as soon as
// it could.
pub data Shipment { cauldron: CauldronId, food: Food, reaches: List<Bool> }

pub fn sites_in(reaches: [Bool]) -> Int { reaches.count(it => it) }

// A site that's out of reach needs none.
pub fn within(needs: [Need], reaches: [Bool]) -> List<Need> {
  claim gap(result) == gap_at(needs, reaches)

  List.filled_by(needs.size, i => if reaches[i] { needs[i] } else { Need { headcount: 0, has: 0 } })
}

pub fn with_shares(needs: [Need], shares: [Size]) -> List<Need> {
  List.filled_by(needs.size, i => Need { ..needs[i], has: needs[i].has + shares[i] })
}

// How the sites would stand with the later batches, and the cauldrons that any of that comes from.
pub data Allowance { needs: List<Need>, cauldrons: List<CauldronId> }

// Counts the batches that will reach fewer sites than `reaches`, shortest reach first.
pub fn Allowance.new(needs: [Need], reaches: [Bool], on_burner: [Shipment]) -> Allowance {
  require every batch in on_burner { batch.reaches.size == needs.size }
  claim is_on_top(result.needs, needs)

  // A site is counted as having more only if such a batch will reach it.
  claim every i, need in needs {
    result.needs[i].has == need.has or any batch in on_burner {
      batch.reaches[i] and sites_in(batch.reaches) < sites_in(reaches)
    }
  }

  // All of each such batch is counted, unless its sites can't eat that much.
  claim every batch in on_burner {
    if sites_in(batch.reaches) < sites_in(reaches) {
      is_counted(result.needs, needs, batch.reaches, batch.food.portions)
    }
  }

  var allowance = Allowance { needs, cauldrons: [] }
  nearer = on_burner
    .filter(it => sites_in(it.reaches) < sites_in(reaches))
    .sorted_by(it => (sites_in(it.reaches), it.food.ready_at))
  for done, batch in nearer {
    invariant is_on_top(allowance.needs, needs)
    invariant every earlier in nearer[..done] {
      is_counted(allowance.needs, needs, earlier.reaches, earlier.food.portions)
    }

    spec before = allowance.needs
    shares = share(batch.food.portions, within(allowance.needs, batch.reaches))
    prove shares.sum() == min(batch.food.portions, gap_at(before, batch.reaches))
    allowance.needs = with_shares(allowance.needs, shares)
    if shares.sum() > 0 { allowance.cauldrons.push(batch.cauldron) }
    prove gap_at(allowance.needs, batch.reaches) == gap_at(before, batch.reaches) - shares.sum()
    prove every other in nearer {
      gap_at(allowance.needs, other.reaches)
        <= gap_at(before, other.reaches)
        <= gap_at(needs, other.reaches)
    }

    prove is_counted(allowance.needs, needs, batch.reaches, batch.food.portions)
    prove every earlier in nearer[..done] {
      is_counted(allowance.needs, needs, earlier.reaches, earlier.food.portions)
    }
  }

  allowance
}

// Divides the portions on top of what's `allowed` for, and then any that are left without it.
pub fn share_on_top(available: Size, needs: [Need], allowed: [Need]) -> List<Size> {
  proved require is_on_top(allowed, needs)
  claim result.size == needs.size

  // As many portions leave as would without the allowance, and no site gets more than it can eat.
  claim result.sum() == min(available, gap(needs))
  claim every i, need in needs { need.has + result[i] <= need.headcount }

  // They're divided by the usual rule until, with the allowance, everyone has a portion.
  claim if available <= gap(allowed) { result == share(available, allowed) }
  claim if available >= gap(allowed) {
    every i, need in allowed { need.has + result[i] >= need.headcount }
  }

  claim if identical(allowed, needs) { result == share(available, needs) }

  // No site is passed over for a better fed one, counting its allowance, give or take a portion
  // each.
  claim every i, fed in needs {
    every j, other in allowed {
      result[i] == 0
        or other.headcount == 0
        or (fed.has + result[i] - 1) * other.headcount < (other.has + result[j] + 1) * fed.headcount
    }
  }

  first = share(available, allowed)
  rest = share(available - first.sum(), with_shares(needs, first))

  prove if available >= gap(allowed) {
    every i, need in allowed { need.has + first[i] == need.headcount }
  }

  List.filled_by(needs.size, i => first[i] + rest[i])
}
