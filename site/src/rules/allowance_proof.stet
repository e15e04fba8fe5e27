// The terms that claims about an allowance use. Nothing here is compiled into the page.
import ./sharing { Need }

// The same sites, each with at least as much.
pub spec fn is_on_top(allowed: [Need], needs: [Need]) -> Bool {
  allowed.size == needs.size and every i, need in needs {
    allowed[i].headcount == need.headcount and allowed[i].has >= need.has
  }
}

pub spec fn gap(needs: [Need]) -> Int {
  needs.sum(need => need.headcount) - needs.sum(need => need.has)
}

pub spec fn gap_at(needs: [Need], reaches: [Bool]) -> Int {
  range_list(0, needs.size).sum(i => if reaches[i] { needs[i].headcount - needs[i].has } else { 0 })
}

// The sites that a batch reaches have been allowed all of it, or all that they can eat.
pub spec fn is_counted(allowed: [Need], needs: [Need], reaches: [Bool], portions: Int) -> Bool {
  gap_at(allowed, reaches) <= max(gap_at(needs, reaches) - portions, 0)
}

// The sites that a batch reaches get nothing, or are left with people enough to eat all of it.
pub spec fn leaves_room(shares: [Size], needs: [Need], reaches: [Bool], portions: Int) -> Bool {
  sent = range_list(0, needs.size).sum(i => if reaches[i] { shares[i] } else { 0 })
  sent == 0 or sent + portions <= gap_at(needs, reaches)
}

pub proof fn counting_leaves_room(
  shares: [Size],
  needs: [Need],
  allowed: [Need],
  reaches: [Bool],
  portions: Int,
) {
  require shares.size == needs.size and allowed.size == needs.size and reaches.size == needs.size
  claim if is_counted(allowed, needs, reaches, portions)
      and (every i, need in allowed { need.has + shares[i] <= need.headcount }) {
    leaves_room(shares, needs, reaches, portions)
  }
}
