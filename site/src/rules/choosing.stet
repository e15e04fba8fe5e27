// The planner's judgment: which batch would help most next, and when to substitute. These are rules
// of thumb. The planner cuts whatever they choose down to what's on hand.
import ./cauldron { CauldronId, cauldron_size }
import ./clock { Minute }
import ./delivery { Delivery, stock_by }
import ./food { Food }
import ./kitchen { Kitchen }
import ./menu { Dish, dish_of, menu }
import ./outlook { Cover }
import ./recipes { Recipe, Supply }
import ./soaking { batch_to_soak }
import ./stock { Stock }
import ./timing { time_to_light }

// A delivery can be cooked for a sitting if it comes this many minutes before that opens.
const delivery_margin = 60

pub type Objection = not_soaked | too_slow | short_of(Supply) | must_save(Supply)

// Why a batch isn't the recipe that's on the menu.
pub data Substitution { usual: Recipe, objection: Objection }

// `cover` is a position in a Draft's covers, where 0 is the current sitting.
pub data Batch { recipe: Recipe, portions: Size, cover: Size }

// A plan partway through, with `cauldron` the next to fill. Its stock and covers allow for the
// batches that have been chosen so far, and `due` lists those that are to be started at once. `now`
// is later than the kitchen's clock only in a dry run.
pub data Draft {
  kitchen: read Kitchen,
  now: Minute,
  cauldron: CauldronId,
  deliveries: [Delivery],
  stock: Stock,
  covers: [Cover],
  due: [(CauldronId, Batch)],
}

// The current sitting comes first. Beans are put to soak only in a cauldron that can be spared.
pub fn Draft.next_batch(self) -> (Batch, Substitution?)? {
  if @covers.is_empty() { return none }
  if @batch_to_cook() is some(choice) { return choice }
  (try batch_to_soak(self), none)
}

pub fn Draft.batch_to_cook(self) -> (Batch, Substitution?)? {
  dish = try scarcest_dish(@covers[0])
  usual = @sized(dish.usual)
  objection = if usual.recipe.soak > 0 { some(Objection.not_soaked) } else { @objection_to(usual) }
  reason = objection else return (usual, none)

  // Failing all else, make whatever can still be made, even if it's a part of a batch.
  quick = Recipe.all
    .filter(recipe => recipe.soak == 0 and @stock.most_of(recipe) > 0)
    .map(recipe => @sized(recipe))
  preferred = [@sized(dish.stand_in)] + quick.reversed()
  batch = preferred.first_where(it => @objection_to(it) is none)
    else try quick.first_where(it => it.portions > 0)
  if batch.recipe == dish.usual { return (batch, none) }
  (batch, Substitution { usual: dish.usual, objection: reason })
}

// The stew that's on a later sitting's menu, if it would be at every site as that opens.
pub fn Draft.usual_stew(self) -> Batch? {
  for i, cover in @covers {
    dishes = menu(cover.sitting)
    if not dishes.has(:stew) or portions_of(cover, :stew) > 0 { continue }
    portions = min(cauldron_size, cover.gap() / dishes.size)
    ready_at = @food(:beans, portions, i).ready_at
    is_in_time = @kitchen.camps.all(
      camp => camp.headcount == 0 or ready_at + camp.travel <= cover.sitting.opens
    )
    batch = Batch { recipe: :beans, portions, cover: i }
    if is_in_time and @objection_to(batch) is none { return batch }
  }

  none
}

// A batch for the current sitting, sized so that a few equal ones would feed all that it can help.
fn Draft.sized(self, recipe: Recipe) -> Batch {
  wanted = @covers[0].gain(@kitchen, @cauldron, @food(recipe, cauldron_size, 0))
  even = wanted.ceil_div(max(1, wanted.ceil_div(cauldron_size)))

  // The last of a supply goes into one cauldron, and doesn't leave a few portions for another.
  most = min(wanted, @stock.most_of(recipe))
  Batch { recipe, portions: if even < most <= cauldron_size { most } else { even }, cover: 0 }
}

fn Draft.objection_to(self, batch: Batch) -> Objection? {
  reach = @reach(batch.recipe, batch.cover)
  is_outrun =
    Recipe.all.any(other => @stock.most_of(other) > 0 and @reach(other, batch.cover) > reach)
  if batch.portions == 0 or is_outrun { return :too_slow }
  if @stock.short_of(batch.recipe, batch.portions) is some(supply) { return :short_of(supply) }
  :must_save(try @squandered(batch, @stock.after(batch.recipe, batch.portions)))
}

// The supply that would run out, if this batch would cost someone a meal that a thriftier one
// wouldn't.
fn Draft.squandered(self, batch: Batch, left: Stock) -> Supply? {
  var needed = 0
  for i, cover in @covers {
    needed += cover.gap()
    cutoff = if i == 0 { @now } else { cover.sitting.opens - delivery_margin }
    before = stock_by(@stock, @deliveries, cutoff).capacity_without_dry_beans()
    after = stock_by(left, @deliveries, cutoff).capacity_without_dry_beans()
    made = if i >= batch.cover { batch.portions } else { 0 }
    if made + after.portions < min(needed, before.portions) { return after.limit }
  }

  none
}

pub fn Draft.start_of(self, recipe: Recipe, cover: Size) -> Minute {
  if recipe.soak > 0 {
    @now
  } else {
    time_to_light(@kitchen, recipe, @covers[cover].sitting, @now)
  }
}

pub fn Draft.food(self, recipe: Recipe, portions: Size, cover: Size) -> Food {
  lit_at = time_to_light(@kitchen, recipe, @covers[cover].sitting, @now + recipe.soak)
  Food { recipe, portions, ready_at: lit_at + recipe.cook }
}

pub fn Draft.reach(self, recipe: Recipe, cover: Size) -> Int {
  @covers[cover].reach(@kitchen, @food(recipe, cauldron_size, cover))
}

fn scarcest_dish(cover: Cover) -> Dish? {
  menu(cover.sitting).min_by(dish => portions_of(cover, dish))
}

fn portions_of(cover: Cover, dish: Dish) -> Int {
  cover.foods.sum(food => if dish_of(food.recipe) == dish { food.portions } else { 0 })
}
