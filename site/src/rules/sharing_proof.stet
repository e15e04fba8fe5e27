// Why the quota method in sharing.stet is fair. Nothing here is compiled into the page.
import ./sharing { Need }

// How many portions it takes to bring a site up to its exact share of `total`, rounded down.
spec fn lack(need: Need, total: Int, everyone: Int) -> Int {
  max(0, total * need.headcount / everyone - need.has)
}

pub spec fn owed(needs: [Need], total: Int, everyone: Int) -> Int {
  needs.sum(need => lack(need, total, everyone))
}

spec fn is_under(need: Need, total: Int, everyone: Int) -> Bool {
  need.has * everyone < total * need.headcount
}

spec fn is_worse_off(a: Need, b: Need) -> Bool {
  (a.has + 1) * b.headcount < (b.has + 1) * a.headcount
}

pub spec fn is_next(needs: [Need], chosen: Need, total: Int, everyone: Int) -> Bool {
  is_under(chosen, total, everyone) and every other in needs {
    not (is_under(other, total, everyone) and is_worse_off(other, chosen))
  }
}

pub spec fn is_not_ahead(fed: Need, other: Need) -> Bool {
  other.headcount == 0 or (fed.has - 1) * other.headcount < (other.has + 1) * fed.headcount
}

// What's true of the site that's dealt the next portion, when `count` out of `total` have gone.
pub proof fn dealing_is_fair(needs: [Need], chosen: Need, count: Int, total: Int, everyone: Int) {
  require everyone == needs.sum(need => need.headcount) and 0 <= count < total <= everyone
  require is_next(needs, chosen, count + 1, everyone)
  claim chosen.has * everyone < total * chosen.headcount and chosen.has < chosen.headcount
  claim every other in needs {
    other.headcount == 0 or chosen.has * other.headcount < (other.has + 1) * chosen.headcount
  }

  // Either this portion is owed to the site, or there's one to spare.
  claim lack(chosen, total, everyone) > 0 or owed(needs, total, everyone) < total - count

  if lack(chosen, total, everyone) == 0 {
    prove every other in needs {
      lack(other, total, everyone) == 0 or other.has * everyone >= (count + 1) * other.headcount
    } by {
      lacking_is_needier(other, chosen, total, everyone)
    }

    later_portions_cover(needs, count + 1, total, everyone)
  }
}

proof fn lacking_is_needier(a: Need, b: Need, total: Int, everyone: Int) {
  require everyone > 0 and total > 0
  claim if lack(a, total, everyone) > 0 and lack(b, total, everyone) == 0 { is_worse_off(a, b) }

  if lack(a, total, everyone) > 0 and lack(b, total, everyone) == 0 {
    prove (a.has + 1) * everyone <= total * a.headcount
  }
}

// Sites that have their share of the first `dealt` portions are owed at most their share of the
// rest.
pub proof fn later_portions_cover(needs: [Need], dealt: Int, total: Int, everyone: Int) {
  require everyone > 0 and 0 <= dealt <= total
  require every need in needs {
    lack(need, total, everyone) == 0 or need.has * everyone >= dealt * need.headcount
  }

  claim owed(needs, total, everyone) * everyone
    <= (total - dealt) * needs.sum(need => need.headcount)

  if needs.size > 0 { later_portions_cover(needs[1..], dealt, total, everyone) }
}

// If no site is under its share of `total`, then together they have all of theirs.
pub proof fn shares_add_up(needs: [Need], total: Int, everyone: Int) {
  claim if every need in needs { not is_under(need, total, everyone) } {
    needs.sum(need => need.has) * everyone >= total * needs.sum(need => need.headcount)
  }

  if needs.size > 0 { shares_add_up(needs[1..], total, everyone) }
}

// What the sites have after `count` more portions are dealt, each to the first that's next in line.
pub spec fn deal(needs: [Need], count: Int) -> [Need] {
  claim result.size == needs.size

  if count <= 0 { needs } else { deal_one(deal(needs, count - 1)) }
}

pub spec fn deal_one(needs: [Need]) -> [Need] {
  opaque

  claim result.size == needs.size

  total = needs.sum(need => need.has) + 1
  everyone = needs.sum(need => need.headcount)
  site = needs.find_where(need => is_next(needs, need, total, everyone)) else return needs
  chosen = needs[site]
  needs.with_item_at(site, Need { ..chosen, has: min(chosen.has + 1, chosen.headcount) })
}

pub proof fn dealing_can_pause(needs: [Need], first: Int, second: Int) {
  require first >= 0 and second >= 0
  claim identical(deal(deal(needs, first), second), deal(needs, first + second))

  if second > 0 { dealing_can_pause(needs, first, second - 1) }
}
