// A plan partway through, as the planner and its dry runs build one.
import ./cauldron { CauldronId, cauldron_size }
import ./clock { Minute, Sitting }
import ./delivery { Delivery, stock_by }
import ./food { Food }
import ./kitchen { Kitchen }
import ./outlook { Cover, Outlook }
import ./recipes { Recipe, Supply }
import ./stock { Stock }
import ./timing { time_to_light }

pub data Batch { cauldron: CauldronId, recipe: Recipe, portions: Size, sitting: Sitting }

// The stock and the covers allow for the batches that have been added. There's a cover for each
// sitting that's left, in order. `now` is later than the kitchen's clock only in a dry run.
pub data Draft {
  kitchen: read Kitchen,
  now: Minute,
  deliveries: List<Delivery>,
  stock: Stock,
  covers: List<Cover>,
}

pub fn Draft.new(kitchen: Kitchen, deliveries: [Delivery]) -> Draft {
  Draft {
    kitchen,
    now: kitchen.now,
    deliveries,
    stock: kitchen.stock,
    covers: Outlook(kitchen).covers,
  }
}

pub fn Draft.cover(self, sitting: Sitting) -> edit Cover {
  @covers[@covers.find_where(it => it.sitting == sitting) else panic("that sitting has closed")]
}

// As much of a batch as there are supplies for.
pub fn Draft.cut_down(self, batch: Batch) -> Batch {
  Batch { ..batch, portions: min(batch.portions, @stock.most_of(batch.recipe)) }
}

// Takes a batch's supplies, and counts it toward its sitting. Returns it as it was cut down.
pub fn Draft.add(edit self, wanted: Batch) -> Batch {
  claim every supply: Supply {
    @stock.of(supply) == old @stock.of(supply) - result.recipe.takes(supply) * result.portions
  }

  batch = @cut_down(wanted)
  food = @food(batch.recipe, batch.sitting, portions: batch.portions)
  @stock = @stock.after(batch.recipe, batch.portions)
  @cover(batch.sitting).add(@kitchen, batch.cauldron, food)
  batch
}

// Takes in the deliveries that are due by then, and sends the current sitting what's ready for it.
pub fn Draft.advance_to(edit self, time: Minute) {
  @now = time
  @stock = stock_by(@stock, @deliveries, time)
  @deliveries.retain(it => it.due > time)
  @covers[0].send_by(@kitchen, time)
}

// Beans are put to soak at once, and anything else is started when it's time to light it.
pub fn Draft.start_of(self, batch: Batch) -> Minute {
  if batch.recipe.soak > 0 { return @now }
  time_to_light(@kitchen, batch.recipe, batch.sitting, @now)
}

// What a new batch for a sitting would make, and when that would be ready.
pub fn Draft.food(self, recipe: Recipe, sitting: Sitting, portions: Size = cauldron_size) -> Food {
  lit_at = time_to_light(@kitchen, recipe, sitting, @now + recipe.soak)
  Food { recipe, portions, ready_at: lit_at + recipe.cook }
}

// How many of the people who have nothing coming a new batch would reach in time.
pub fn Draft.reach(self, recipe: Recipe, sitting: Sitting) -> Int {
  @cover(sitting).reach(@kitchen, @food(recipe, sitting))
}
