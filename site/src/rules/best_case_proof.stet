// The terms that the claim about the best case uses. Nothing here is compiled into the page.
import ./allowance_proof { gap_at }
import ./best_case { Offer }
import ./sharing { Need }

// There's a list for each batch, of the portions that it gives toward each need.
pub spec fn is_division_of(given: [List<Size>], batches: [Offer], sites: Int) -> Bool {
  given.size == batches.size and every b, batch in batches {
    given[b].size == sites
      and batch.reaches.size == sites
      and given[b].sum() <= batch.portions
      and every site in 0..sites { batch.reaches[site] or given[b][site] == 0 }
  }
}

// How many of those who need a portion would get one.
pub spec fn eating(needs: [Need], given: [List<Size>]) -> Int {
  range_list(0, needs.size).sum(site => eating_at(needs[site], given, site))
}

spec fn eating_at(need: Need, given: [List<Size>], site: Int) -> Int {
  min(need.headcount - need.has, given.sum(it => if 0 <= site < it.size { it[site] } else { 0 }))
}

// The first batch adds no more eaters than its portions, nor than the people whom it reaches.
pub proof fn first_batch_adds(needs: [Need], others: [Need], reaches: [Bool], given: [List<Size>]) {
  require given.size > 0 and given[0].size == needs.size
  require others.size == needs.size and reaches.size == needs.size
  require every i, need in needs { reaches[i] or (given[0][i] == 0 and others[i] == need) }
  claim eating(needs, given) <= given[0].sum() + eating(needs, given[1..])
  claim eating(needs, given) <= gap_at(needs, reaches) + eating(others, given[1..])
}
