// How many could eat if each batch went wherever it would do most good, and not by fair shares.
import ./allowance { within }
import ./best_case_proof { eating, first_batch_adds, is_division_of }
import ./sharing { Need, people, provided }

// A batch's portions, and whether it could meet each of a list of needs, which may be for several
// sittings.
pub data Offer { portions: Size, reaches: List<Bool> }

// A batch feeds no more than its portions, and no more than the people whom it reaches. The lowest
// total that comes of counting each batch in one of those ways is the most that they can all feed.
// That's the max-flow min-cut theorem.
pub fn most_fed(needs: [Need], batches: [Offer]) -> Int {
  // However the batches are divided among the needs that they reach, no more would eat.
  claim every given: List<List<Size>> {
    if is_division_of(given, batches, needs.size) { eating(needs, given) <= result }
  }

  batch = batches.first() else return 0
  reached = within(needs, batch.reaches)
  others = within(needs, batch.reaches.map(it => not it))
  by_portions = batch.portions + most_fed(needs, batches[1..])
  by_people = people(reached) - provided(reached) + most_fed(others, batches[1..])
  prove every given: List<List<Size>> {
    if is_division_of(given, batches, needs.size) {
      eating(needs, given) <= by_portions and eating(needs, given) <= by_people
    }
  } by {
    if is_division_of(given, batches, needs.size) {
      prove is_division_of(given[1..], batches[1..], needs.size)
      first_batch_adds(needs, others, batch.reaches, given)
    }
  }

  min(by_portions, by_people)
}
