// A quick run through the rest of the day, by the planner's own rules of thumb, on a count of the
// stores and the cauldrons. Playing the day out in a real kitchen would be too slow for every plan.
import ./cauldron { CauldronId, cauldron_count }
import ./choosing { Batch, Draft }
import ./clock { Minute }
import ./delivery { Delivery, stock_by }
import ./kitchen { Kitchen }
import ./outlook { Cover, Outlook }
import ./stock { Stock }
import ./timing { cooking_begins }

// How each sitting would be covered if these batches were started now, with no news and no more
// beans, and each cauldron were filled again as soon as its food was ready.
pub fn dry_run(draft: Draft, due: [(CauldronId, Batch)]) -> List<Cover> {
  kitchen = draft.kitchen
  var stock = copy kitchen.stock
  var deliveries: List<Delivery> = copy draft.deliveries
  var covers = Outlook(kitchen).covers
  for (cauldron, batch) in due {
    stock = stock_after(stock, batch)
    covers[batch.cover].add(
      kitchen,
      cauldron,
      draft.food(batch.recipe, batch.portions, batch.cover),
    )
  }

  var free_at = List.filled_by(cauldron_count, id => when_free(kitchen, covers, id))
  for i in 0..covers.size {
    var now = cooking_begins(kitchen, covers[i].sitting)
    while now < covers[i].sitting.closes {
      covers[i].send_by(kitchen, now)
      stock = stock_by(stock, deliveries, now)
      deliveries.retain(it => it.due > now)
      var later = free_at.filter(it => it > now) + deliveries.map(it => it.due)
      then = Draft { ..draft, now, deliveries, stock, covers: covers[i..] }
      if first_to_start(then, free_at, 0) is some(next) {
        later.push(next.at)
        if next.at == now {
          food = then.food(next.batch.recipe, next.batch.portions, 0)
          stock = stock_after(stock, next.batch)
          covers[i].add(kitchen, next.cauldron, food)
          free_at[next.cauldron] = food.ready_at
        }
      }

      now = later.min() else break
    }
  }

  covers
}

data Start { cauldron: CauldronId, batch: Batch, at: Minute }

// The soonest of the proposals for the free cauldrons from `from` on. Just that one is kept, since
// the plan is made afresh after each start.
fn first_to_start(draft: Draft, free_at: [Minute], from: Size) -> Start? {
  cauldron = from + try free_at[from..].find_where(it => it <= draft.now)
  (chosen, _) = try Draft { ..draft, cauldron }.batch_to_cook()
  batch = Batch { ..chosen, portions: min(chosen.portions, draft.stock.most_of(chosen.recipe)) }
  start = Start { cauldron, batch, at: draft.start_of(batch.recipe, 0) }
  if start.at == draft.now { return start }

  var covers: List<Cover> = copy draft.covers
  covers[0].add(draft.kitchen, cauldron, draft.food(batch.recipe, batch.portions, 0))
  rest = Draft { ..draft, stock: stock_after(draft.stock, batch), covers }
  if first_to_start(rest, free_at, cauldron + 1) is some(other) and other.at < start.at {
    other
  } else {
    start
  }
}

fn stock_after(stock: Stock, batch: Batch) -> Stock {
  if batch.portions > stock.most_of(batch.recipe) { panic("a batch is cut down to what's on hand") }
  stock.after(batch.recipe, batch.portions)
}

// Beans hold their cauldron until they're cooked for their sitting.
fn when_free(kitchen: Kitchen, covers: [Cover], cauldron: CauldronId) -> Minute {
  if kitchen.cauldrons[cauldron] is :filled(food) { return food.ready_at }
  covers.filter_map(cover => cover.ready_at(cauldron)).max() else kitchen.now
}
