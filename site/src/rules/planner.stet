// Decides what to put in each empty cauldron.
import ./cauldron { BatchSize, CauldronId, cauldron_count }
import ./choosing { Substitution, batch_to_cook }
import ./clock { Minute, Sitting }
import ./delivery { Delivery }
import ./draft { Batch, Draft }
import ./kitchen { Kitchen }
import ./outlook { Cover }
import ./recipes { Recipe, Supply }
import ./soaking { batch_to_soak }
import ./stock { Stock }

pub data Proposal {
  cauldron: CauldronId,
  recipe: Recipe,
  portions: BatchSize,
  sitting: Sitting,
  start_at: Minute,
  substitution: Substitution?,
}

// The covers say who would be fed if every proposal were followed, and `spare` what would be left.
pub data Plan { proposals: List<Proposal>, covers: List<Cover>, spare: Stock }

// The deliveries only decide how thrifty to be, and how much to soak. Nothing is proposed from them
// until they've come.
pub fn Plan.new(kitchen: Kitchen, deliveries: [Delivery]) -> Plan {
  // The water, gas and ingredients for all the proposals together are on hand.
  claim every supply: Supply {
    result.proposals.sum(it => it.recipe.takes(supply) * it.portions) <= kitchen.stock.of(supply)
  }

  // Each is for an empty cauldron of its own.
  claim every proposal in result.proposals { kitchen.cauldrons[proposal.cauldron] == :empty }
  claim every i in 1..result.proposals.size {
    result.proposals[i - 1].cauldron < result.proposals[i].cauldron
  }

  var draft = Draft(kitchen, deliveries), proposals = List<Proposal>(), due = List<Batch>()
  for cauldron in 0..cauldron_count {
    invariant every supply: Supply {
      proposals.sum(it => it.recipe.takes(supply) * it.portions) + draft.stock.of(supply)
        == kitchen.stock.of(supply)
    }

    if kitchen.cauldrons[cauldron] != :empty { continue }
    (wanted, substitution) = next_batch(draft, cauldron, due) else break
    batch = draft.add(wanted)
    (recipe, sitting, start_at) = (batch.recipe, batch.sitting, draft.start_of(batch))
    portions = BatchSize.of(batch.portions)
      else panic("a chosen batch fits a cauldron, and some of it is on hand")
    proposals.push(Proposal { cauldron, recipe, portions, sitting, start_at, substitution })
    if start_at == kitchen.now { due.push(batch) }
  }

  Plan { proposals, covers: draft.covers, spare: draft.stock }
}

// The current sitting comes first. Beans are put to soak only in a cauldron that can be spared.
fn next_batch(draft: Draft, cauldron: CauldronId, due: [Batch]) -> (Batch, Substitution?)? {
  if draft.covers.is_empty() { return none }
  if batch_to_cook(draft, cauldron) is some(choice) { return choice }
  (try batch_to_soak(draft, cauldron, due), none)
}

// Why a plan has no proposal for an empty cauldron.
pub type Idle =
  | day_over
  | not_needed(Sitting)
  | too_late
  | only_dry_beans(Sitting)
  | short_of(Supply)
  | all_proposed
  | nothing_left

pub fn Plan.why_idle(self) -> Idle {
  cover = @covers.first() else return :day_over
  if cover.gap() == 0 { return :not_needed(cover.sitting) }
  if @spare.capacity_without_dry_beans().portions > 0 { return :too_late }
  with_beans = @spare.capacity(_ => true)
  if with_beans.portions > 0 { return :only_dry_beans(cover.sitting) }
  if with_beans.limit is some(supply) { return :short_of(supply) }
  if @proposals.is_empty() { :nothing_left } else { :all_proposed }
}
