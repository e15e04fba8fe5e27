// A quick run through the rest of the day, by the planner's own rules of thumb, on a count of the
// stores and the cauldrons. Playing the day out in a real kitchen would be too slow for every plan.
import ./cauldron { CauldronId, cauldron_count }
import ./choosing { batch_to_cook }
import ./clock { Minute }
import ./delivery { Delivery }
import ./draft { Batch, Draft }
import ./kitchen { Kitchen }
import ./outlook { Cover }
import ./timing { cooking_begins }

// How each sitting would be covered if these batches were started now, with no news and no more
// beans, and each cauldron were filled again as soon as its food was ready.
pub fn dry_run(kitchen: Kitchen, deliveries: [Delivery], due: [Batch]) -> List<Cover> {
  var draft = Draft(kitchen, deliveries), closed = List<Cover>()
  for batch in due { _ = draft.add(batch) }

  var free_at = List.filled_by(cauldron_count, id => when_free(draft, id))
  while not draft.covers.is_empty() {
    cook_for_sitting(edit draft, edit free_at)
    closed.push(draft.covers.remove(0))
  }

  closed
}

// Goes through the draft's first sitting, stopping whenever a cauldron comes free, a delivery
// arrives or a batch is due to start.
fn cook_for_sitting(edit draft: Draft, edit free_at: List<Minute>) {
  sitting = draft.covers[0].sitting
  var now = cooking_begins(draft.kitchen, sitting)
  while now < sitting.closes {
    draft.advance_to(now)
    var later = free_at.filter(it => it > now) + draft.deliveries.map(it => it.due)
    if first_to_start(draft, free_at, 0) is some(batch) {
      start_at = draft.start_of(batch)
      later.push(start_at)
      if start_at == now {
        _ = draft.add(batch)
        free_at[batch.cauldron] = now + batch.recipe.cook
      }
    }

    now = later.min() else break
  }
}

// The soonest of the proposals for the free cauldrons from `from` on, each cut down to what those
// before it leave. Just that one is kept, since the plan is made afresh after each start.
fn first_to_start(draft: Draft, free_at: [Minute], from: Size) -> Batch? {
  cauldron = from + try free_at[from..].find_where(it => it <= draft.now)
  (wanted, _) = try batch_to_cook(draft, cauldron)
  batch = draft.cut_down(wanted)
  start_at = draft.start_of(batch)
  if start_at == draft.now { return batch }

  var rest = copy draft
  _ = rest.add(batch)
  other = first_to_start(rest, free_at, cauldron + 1) else return batch
  if draft.start_of(other) < start_at { other } else { batch }
}

// Beans hold their cauldron until they're cooked for their sitting.
fn when_free(draft: Draft, cauldron: CauldronId) -> Minute {
  if draft.kitchen.cauldrons[cauldron] is :filled(food) { return food.ready_at }
  draft.covers.filter_map(cover => cover.ready_at(cauldron)).max() else draft.now
}
