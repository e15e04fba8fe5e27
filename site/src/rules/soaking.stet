// The planner's judgment of dry beans. They hold a cauldron for most of the day, and take more
// water and gas than any other dish, so it runs through the rest of the day with and without them.
import ./cauldron { cauldron_size }
import ./choosing { Batch, Draft }
import ./delivery { stock_by }
import ./dry_run { dry_run }
import ./outlook { Cover }
import ./timing { cooking_begins }

// The menu's stew, unless a batch that's sized to what the last sitting lacks would feed more.
pub fn batch_to_soak(draft: Draft) -> Batch? {
  last = draft.covers.size - 1
  usual = draft.usual_stew()
  most = if is_well_stocked(draft) { 0 } else { min(cauldron_size, draft.stock.most_of(:beans)) }
  if usual is none and (most == 0 or draft.reach(:beans, last) == 0) { return none }

  without = dry_run(draft, draft.due)
  lack = without[last].reach(draft.kitchen, draft.food(:beans, cauldron_size, last))
  (portions, gain) = best_size(min(lack, most), size => {
    gain_from(draft, Batch { recipe: :beans, portions: size, cover: last }, without) else 0
  })

  if usual is some(stew)
      and stew.portions > gain
      and gain_from(draft, stew, without) is some(more)
      and more >= gain {
    return stew
  }

  if portions == 0 { none } else { Batch { recipe: :beans, portions, cover: last } }
}

// Whether the other stores, with what's due before the last sitting is cooked, are enough for all.
fn is_well_stocked(draft: Draft) -> Bool {
  last = draft.covers[draft.covers.size - 1].sitting
  by_then = stock_by(draft.stock, draft.deliveries, cooking_begins(draft.kitchen, last))
  by_then.capacity_without_dry_beans().portions >= draft.covers.sum(cover => cover.gap())
}

// Returns a size, and how many more it would feed. It's all that's wanted, unless fewer would feed
// more, as they do if the rest would take water or gas from a thriftier dish. It may be 0.
fn best_size(wanted: Size, gain: fn(Size) -> Int) -> (Size, Int) {
  if wanted == 0 { return (0, 0) }
  from_all = gain(wanted)
  if from_all >= wanted { return (wanted, from_all) }
  fewer = if gain(1) < 1 { 0 } else { wanted.partition_point(size => gain(size + 1) > size) }
  if from_all > fewer { (wanted, from_all) } else { (fewer, fewer) }
}

// How many more would eat at their sitting if this cauldron were given over to these beans, or none
// if any site would be worse fed at an earlier one.
fn gain_from(draft: Draft, beans: Batch, without: [Cover]) -> Int? {
  with_them = dry_run(draft, draft.due + [(draft.cauldron, beans)])
  for i in 0..beans.cover {
    for site, need in with_them[i].needs {
      if need.has < without[i].needs[site].has { return none }
    }
  }

  without[beans.cover].gap() - with_them[beans.cover].gap()
}
