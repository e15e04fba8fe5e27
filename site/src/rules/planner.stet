// Decides what to put in each empty cauldron.
import ./cauldron { BatchSize, CauldronId, cauldron_count }
import ./choosing { Batch, Draft, Substitution }
import ./clock { Minute, Sitting }
import ./delivery { Delivery }
import ./kitchen { Kitchen }
import ./outlook { Cover, Outlook }
import ./recipes { Recipe, Supply }
import ./stock { Stock }

pub data Proposal {
  cauldron: CauldronId,
  recipe: Recipe,
  portions: BatchSize,
  sitting: Sitting,
  start_at: Minute,
  substitution: Substitution?,
}

// The covers say who would be fed if every proposal were followed, and `spare` what would be left.
pub data Plan { proposals: List<Proposal>, covers: List<Cover>, spare: Stock }

// The deliveries only decide how thrifty to be, and how much to soak. Nothing is proposed from them
// until they've come.
pub fn Plan.new(kitchen: Kitchen, deliveries: [Delivery]) -> Plan {
  // The water, gas and ingredients for all the proposals together are on hand.
  claim every supply: Supply {
    result.proposals.sum(it => it.recipe.takes(supply) * it.portions) <= kitchen.stock.of(supply)
  }

  // Each is for an empty cauldron of its own.
  claim every proposal in result.proposals { kitchen.cauldrons[proposal.cauldron] == :empty }
  claim every i in 1..result.proposals.size {
    result.proposals[i - 1].cauldron < result.proposals[i].cauldron
  }

  var stock = copy kitchen.stock
  var covers = Outlook(kitchen).covers
  var proposals = List<Proposal>()
  var due = List<(CauldronId, Batch)>()
  for cauldron in 0..cauldron_count {
    invariant every supply: Supply {
      proposals.sum(it => it.recipe.takes(supply) * it.portions) + stock.of(supply)
        == kitchen.stock.of(supply)
    }

    if kitchen.cauldrons[cauldron] != :empty { continue }
    draft = Draft { kitchen, now: kitchen.now, cauldron, deliveries, stock, covers, due }
    (batch, substitution) = draft.next_batch() else break
    recipe = batch.recipe
    portions = BatchSize.of(min(batch.portions, stock.most_of(recipe)))
      else panic("a chosen batch fits a cauldron, and some of it is on hand")
    start_at = draft.start_of(recipe, batch.cover)
    food = draft.food(recipe, portions, batch.cover)
    sitting = covers[batch.cover].sitting

    proposals.push(Proposal { cauldron, recipe, portions, sitting, start_at, substitution })
    stock = stock.after(recipe, portions)
    covers[batch.cover].add(kitchen, cauldron, food)
    if start_at == kitchen.now { due.push((cauldron, Batch { ..batch, portions })) }
  }

  Plan { proposals, covers, spare: stock }
}
