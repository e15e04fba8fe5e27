// The planner's judgment of dry beans. They hold a cauldron for most of the day, and take more
// water and gas than any other dish, so it runs through the rest of the day with and without them.
import ./cauldron { CauldronId, cauldron_size }
import ./choosing { objection_to, portions_of }
import ./delivery { stock_by }
import ./draft { Batch, Draft }
import ./dry_run { dry_run }
import ./menu { menu }
import ./outlook { Cover }
import ./timing { cooking_begins }

// The menu's stew, unless a batch that's sized to what dinner lacks would feed more. `due` has the
// draft's batches that are to be started at once.
pub fn batch_to_soak(draft: Draft, cauldron: CauldronId, due: [Batch]) -> Batch? {
  usual = usual_stew(draft, cauldron)
  most = if is_well_stocked(draft) { 0 } else { min(cauldron_size, draft.stock.most_of(:beans)) }
  if usual is none and (most == 0 or draft.reach(:beans, :dinner) == 0) { return none }

  without = dry_run(draft.kitchen, draft.deliveries, due)
  dinner = without.last() else panic("dinner is the last sitting to close")
  lack = dinner.reach(draft.kitchen, draft.food(:beans, :dinner))
  (portions, gain) = best_size(min(lack, most), size => {
    gain_from(draft, due, for_dinner(cauldron, size), without) else 0
  })

  // A batch feeds no more than its portions. So the stew gets a dry run only if it has more of them
  // than the sized batch would feed, and it then wins a tie.
  if usual is some(stew)
      and stew.portions > gain
      and gain_from(draft, due, stew, without) is some(more)
      and more >= gain {
    return stew
  }

  if portions == 0 { none } else { for_dinner(cauldron, portions) }
}

fn for_dinner(cauldron: CauldronId, portions: Size) -> Batch {
  Batch { cauldron, recipe: :beans, portions, sitting: :dinner }
}

// The stew that's on a later sitting's menu, if it would be at every site as that opens.
fn usual_stew(draft: Draft, cauldron: CauldronId) -> Batch? {
  for cover in draft.covers {
    (sitting, dishes) = (cover.sitting, menu(cover.sitting))
    if not dishes.has(:stew) or portions_of(cover, :stew) > 0 { continue }
    ready_at = draft.food(:beans, sitting).ready_at
    is_in_time = draft.kitchen.camps.all(
      camp => camp.headcount == 0 or ready_at + camp.travel <= sitting.opens
    )
    portions = min(cauldron_size, cover.gap() / dishes.size)
    batch = Batch { cauldron, recipe: :beans, portions, sitting }
    if is_in_time and objection_to(draft, batch) is none { return batch }
  }

  none
}

// Whether the other stores, with what's due before dinner is cooked, are enough for all.
fn is_well_stocked(draft: Draft) -> Bool {
  by_then = stock_by(draft.stock, draft.deliveries, cooking_begins(draft.kitchen, :dinner))
  by_then.capacity_without_dry_beans().portions >= draft.covers.sum(cover => cover.gap())
}

// Returns a size, and how many more it would feed. It's all that's wanted, unless fewer would feed
// more, as they do if the rest would take water or gas from a thriftier dish. It may be 0.
fn best_size(wanted: Size, gain: fn(Size) -> Int) -> (Size, Int) {
  if wanted == 0 { return (0, 0) }
  from_all = gain(wanted)
  if from_all >= wanted { return (wanted, from_all) }

  // This finds the largest batch of which each portion feeds one more. A smaller batch holds its
  // cauldron just as long and takes less, so it should pass too, which allows a search by halves.
  // If a dry run ever said otherwise, the search would still end on 0, or on a size that passed.
  fewer = if gain(1) < 1 { 0 } else { wanted.partition_point(size => gain(size + 1) > size) }
  if from_all > fewer { (wanted, from_all) } else { (fewer, fewer) }
}

// How many more would eat at their sitting if these beans were put to soak too, or none if any site
// would be worse fed at an earlier one.
fn gain_from(draft: Draft, due: [Batch], beans: Batch, without: [Cover]) -> Int? {
  for i, cover in dry_run(draft.kitchen, draft.deliveries, due + [beans]) {
    if cover.sitting == beans.sitting { return without[i].gap() - cover.gap() }
    for site, need in cover.needs {
      if need.has < without[i].needs[site].has { return none }
    }
  }

  panic("beans are for a sitting that's left")
}
