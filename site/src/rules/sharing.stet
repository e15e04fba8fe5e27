// Divides portions among sites in proportion to their headcounts.
//
// A meal leaves the kitchen one cauldron at a time, and what has left can't be called back.
// Rounding each cauldron by itself would let the errors pile up on one site. So portions are dealt
// one by one, by Balinski and Young's quota method, which keeps the running totals fair after every
// one.
import ./sharing_proof {
  deal, deal_one, dealing_can_pause, dealing_is_fair, is_next, is_not_ahead, later_portions_cover,
  owed, shares_add_up,
}

// How many people a site has, and how many portions it already has for this meal.
pub data Need { headcount: Size, has: Size } where has <= headcount

pub fn people(needs: [Need]) -> Int { needs.sum(need => need.headcount) }

pub fn provided(needs: [Need]) -> Int { needs.sum(need => need.has) }

pub fn unprovided(needs: [Need]) -> Int { people(needs) - provided(needs) }

// Returns how many of the available portions each site gets. A site's "exact share" is its part, by
// headcount, of all that the sites have afterward.
pub fn share(available: Size, needs: [Need]) -> List<Size> {
  spec crowd = needs.sum(need => need.headcount)
  spec had = needs.sum(need => need.has)
  spec total = min(had + available, crowd)
  claim result.size == needs.size

  // The shares add up to what's available, unless that's more than is needed.
  claim result.sum() == min(available, crowd - had)

  // No site is taken past its exact share, rounded up.
  claim every i, need in needs {
    result[i] == 0 or (need.has + result[i] - 1) * crowd < total * need.headcount
  }

  // If there's enough to bring every site to its exact share, rounded down, they all get there.
  // There always is when none has anything yet.
  claim if crowd > 0 and (had == 0 or owed(needs, total, crowd) <= result.sum()) {
    every i, need in needs { need.has + result[i] >= total * need.headcount / crowd }
  }

  // No site is sent more than its people can eat.
  claim every i, need in needs { need.has + result[i] <= need.headcount }

  // No site is passed over for one that's better fed by the head, give or take a portion each.
  claim every i, fed in needs {
    every j, other in needs {
      result[i] == 0
        or other.headcount == 0
        or (fed.has + result[i] - 1) * other.headcount < (other.has + result[j] + 1) * fed.headcount
    }
  }

  // Who gets each portion depends only on what the sites have by then.
  claim is_after(deal(needs, total - had), needs, result)

  everyone = people(needs)
  before = provided(needs)
  after = min(before + available, everyone)
  var dealt: List<Need> = copy needs
  var shares = List<Size>.filled(needs.size, 0)
  prove if everyone > 0 { owed(needs, after, everyone) <= after } by {
    later_portions_cover(needs, 0, after, everyone)
  }

  for count in before..after {
    invariant identical(dealt, deal(needs, count - before))
    invariant dealt.sum(need => need.has) == count and dealt.sum(need => need.headcount) == everyone
    invariant every i, need in needs {
      dealt[i].headcount == need.headcount and dealt[i].has == need.has + shares[i]
    }

    invariant every i, need in dealt {
      shares[i] == 0 or (need.has - 1) * everyone < after * need.headcount
    }

    invariant every i, fed in dealt {
      every other in dealt { shares[i] == 0 or is_not_ahead(fed, other) }
    }

    invariant if everyone > 0 and owed(needs, after, everyone) <= after - before {
      owed(dealt, after, everyone) <= after - count
    }

    site =
      next_in_line(dealt, count + 1, everyone) else panic("some site is always under its share")
    proof dealing_is_fair(dealt, dealt[site], count, after, everyone)
    prove identical(
      deal_one(dealt),
      dealt.with_item_at(site, Need { ..dealt[site], has: dealt[site].has + 1 }),
    )
    dealt[site] = Need { ..dealt[site], has: dealt[site].has + 1 }
    shares[site] += 1
  }

  shares
}

// Two cauldrons give each site what one large one would, if they go to the same sites and nothing
// changes in between.
pub proof fn splitting_changes_nothing(
  first: Size,
  second: Size,
  both: Size,
  needs: [Need],
  later: [Need],
) {
  require both == first + second
  claim if share(first, needs) returns from_first
      and share(second, later) returns from_second
      and share(both, needs) returns at_once
      and is_after(later, needs, from_first) {
    every i in 0..needs.size { from_first[i] + from_second[i] == at_once[i] }
  }

  room = needs.sum(need => need.headcount) - needs.sum(need => need.has)
  sent = min(first, room)
  prove if share(first, needs) returns shares and is_after(later, needs, shares) {
    identical(later, deal(needs, sent))
      and later.sum(need => need.headcount) == needs.sum(need => need.headcount)
      and later.sum(need => need.has) == needs.sum(need => need.has) + sent
  }

  dealing_can_pause(needs, sent, min(second, room - sent))
}

// `later` is how the sites stand once they've been given these shares.
spec fn is_after(later: [Need], needs: [Need], shares: [Size]) -> Bool {
  later.size == needs.size and shares.size == needs.size and every i, need in needs {
    later[i].headcount == need.headcount and later[i].has == need.has + shares[i]
  }
}

// Of the sites that have less than their exact share of `total`, finds the one that would still be
// worst off with one more portion. A tie goes to the first.
fn next_in_line(needs: [Need], total: Int, everyone: Int) -> Size? {
  require everyone > 0
  claim if result is some(site) {
    site < needs.size and is_next(needs, needs[site], total, everyone)
  }

  claim if result is some(site) {
    every earlier in 0..site { not is_next(needs, needs[earlier], total, everyone) }
  }

  // There's always such a site while there's a portion to deal.
  claim if everyone == needs.sum(need => need.headcount) and needs.sum(need => need.has) < total {
    result is not none
  }

  proof shares_add_up(needs, total, everyone)
  var best: Size? = none
  for i, need in needs {
    invariant match best {
      some(site) => site < i and is_next(needs[..i], needs[site], total, everyone)
      none => every other in needs[..i] { not is_under(other, total, everyone) }
    }

    if not is_under(need, total, everyone) { continue }
    if best is some(site) and not is_needier(need, needs[site]) { continue }
    best = i
  }

  best
}

fn is_under(need: Need, total: Int, everyone: Int) -> Bool {
  Int(need.has) * everyone < total * need.headcount
}

fn is_needier(a: Need, b: Need) -> Bool { (a.has + 1) * b.headcount < (b.has + 1) * a.headcount }
