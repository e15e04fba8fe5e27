// The planner's judgment of what to cook for the current sitting, and when to substitute. These are
// rules of thumb, and Draft.add cuts whatever they choose down to what's on hand.
import ./cauldron { CauldronId, cauldron_size }
import ./delivery { stock_by }
import ./draft { Batch, Draft }
import ./menu { Dish, dish_of, menu }
import ./outlook { Cover }
import ./recipes { Recipe, Supply }
import ./stock { Stock }

// A delivery can be cooked for a sitting if it comes this many minutes before that opens.
const delivery_margin = 60

pub type Objection = not_soaked | too_slow | short_of(Supply) | must_save(Supply)

// Why a batch isn't the recipe that's on the menu.
pub data Substitution { usual: Recipe, objection: Objection }

pub fn batch_to_cook(draft: Draft, cauldron: CauldronId) -> (Batch, Substitution?)? {
  dish = try scarcest_dish(draft.covers[0])
  usual = sized(draft, cauldron, dish.usual)
  objection = if usual.recipe.soak > 0 {
    some(Objection.not_soaked)
  } else {
    objection_to(draft, usual)
  }

  reason = objection else return (usual, none)

  // Failing all else, make whatever can still be made, even if it's a part of a batch.
  quick = Recipe.all
    .filter(recipe => recipe.soak == 0 and draft.stock.most_of(recipe) > 0)
    .map(recipe => sized(draft, cauldron, recipe))
  preferred = [sized(draft, cauldron, dish.stand_in)] + quick.reversed()
  batch = preferred.first_where(it => objection_to(draft, it) is none)
    else try quick.first_where(it => it.portions > 0)
  if batch.recipe == dish.usual { return (batch, none) }
  (batch, Substitution { usual: dish.usual, objection: reason })
}

// A batch for the current sitting, sized so that a few equal ones would feed all that it can help.
fn sized(draft: Draft, cauldron: CauldronId, recipe: Recipe) -> Batch {
  sitting = draft.covers[0].sitting
  wanted = draft.covers[0].gain(draft.kitchen, cauldron, draft.food(recipe, sitting))
  even = wanted.ceil_div(max(1, wanted.ceil_div(cauldron_size)))

  // The last of a supply goes into one cauldron, and doesn't leave a few portions for another.
  most = min(wanted, draft.stock.most_of(recipe))
  portions = if even < most <= cauldron_size { most } else { even }
  Batch { cauldron, recipe, portions, sitting }
}

pub fn objection_to(draft: Draft, batch: Batch) -> Objection? {
  if batch.portions == 0 or is_outrun(draft, batch) { return :too_slow }
  if draft.stock.short_of(batch.recipe, batch.portions) is some(supply) { return :short_of(supply) }
  :must_save(try squandered(draft, batch, draft.stock.after(batch.recipe, batch.portions)))
}

// Whether something else that's on hand would reach more people in time.
fn is_outrun(draft: Draft, batch: Batch) -> Bool {
  reach = draft.reach(batch.recipe, batch.sitting)
  Recipe.all.any(
    other => other != batch.recipe
      and draft.stock.most_of(other) > 0
      and draft.reach(other, batch.sitting) > reach
  )
}

// The supply that would run out, if this batch would cost someone a meal that a thriftier one
// wouldn't.
fn squandered(draft: Draft, batch: Batch, left: Stock) -> Supply? {
  var needed = 0
  for i, cover in draft.covers {
    needed += cover.gap()
    cutoff = if i == 0 { draft.now } else { cover.sitting.opens - delivery_margin }
    before = stock_by(draft.stock, draft.deliveries, cutoff).capacity_without_dry_beans()
    after = stock_by(left, draft.deliveries, cutoff).capacity_without_dry_beans()
    made = if batch.sitting.opens <= cover.sitting.opens { batch.portions } else { 0 }
    if made + after.portions < min(needed, before.portions) { return after.limit }
  }

  none
}

fn scarcest_dish(cover: Cover) -> Dish? {
  menu(cover.sitting).min_by(dish => portions_of(cover, dish))
}

pub fn portions_of(cover: Cover, dish: Dish) -> Int {
  cover.foods.sum(food => if dish_of(food.recipe) == dish { food.portions } else { 0 })
}
