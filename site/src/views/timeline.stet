// The whole day, with a lane for each cauldron.
import ../rules/advice { Advice }
import ../rules/cauldron { cauldron_count }
import ../rules/clock { Minute, Sitting, day_ends, day_starts }
import ../rules/delivery { Delivery }
import ../rules/playthrough { Playthrough, Spell }
import ../rules/recipes { Recipe }
import ../rules/words
import ../session

type Stage = soaking | cooking | holding | proposed
data Block { stage: Stage, recipe: Recipe, from: Minute, to: Minute }

pub view Timeline() {
  <section class="panel" aria-label="The day">
    <h2>"The day"</h2>
    <div class="chart" style.padding-top="{row_top(max(session.awaited.size, 1))}px">
      for sitting in Sitting.all {
        <div
          class="sitting"
          style.left="{percent(sitting.opens)}%"
          style.right="{100.0 - percent(sitting.closes)}%"
        >
          {sitting.label}
        </div>
      }
      for id in 0..cauldron_count { <Lane id={id}/> }
      for row, delivery in session.awaited { <Arrival delivery={delivery} row={row}/> }
      <div class="marker now" style.left="{percent(session.now)}%"></div>
      <div class="hours" aria-hidden="true">
        for minute in day_starts..=day_ends by 120 { <span>{(minute / 60).zero_pad(2)}</span> }
      </div>
    </div>
    <p class="legend">
      for stage in Stage.all.filter(it => it != :cooking) {
        <span><i class="stage-{stage.name}"></i>{stage.name}</span>
      }
    </p>
    <p class="legend">
      <span>"cooking:"</span>
      for recipe in Recipe.all {
        <span><i class="stage-cooking food-{recipe.name}"></i>{words.recipe_name(recipe)}</span>
      }
    </p>
  </section>
}

// Each delivery has a row above the lanes, so that their labels never meet.
fn row_top(row: Int) -> Int { 22 + 18 * row }

view Arrival(delivery: Delivery, row: Int) {
  <div
    class="marker delivery"
    class.afternoon={percent(delivery.due) > 50.0}
    style.left="{percent(delivery.due)}%"
    style.top="{row_top(row)}px"
  >
    <span>"{delivery.supply.label} {words.time(delivery.due)}"</span>
  </div>
}

view Lane(id: Int) {
  <div id="lane-{id + 1}" class="lane">
    <b>"{id + 1}"</b>
    for i, block in blocks(session.playthrough, session.advice, id) key i {
      <div
        class="block stage-{block.stage.name} food-{block.recipe.name}"
        role="img"
        tabindex="0"
        aria-label={describe(block)}
        data-tip={describe(block)}
        style.left="{percent(block.from)}%"
        style.right="{100.0 - percent(block.to)}%"
      ></div>
    }
  </div>
}

// How far through the day a time is.
fn percent(time: Minute) -> F64 {
  100.0 * F64(time.clamp(day_starts, day_ends) - day_starts) / F64(day_ends - day_starts)
}

fn describe(block: Block) -> Text {
  "{words.recipe_name(block.recipe)}, {block.stage.name}, {words.time(block.from)} to {words.time(block.to)}"
}

fn blocks(playthrough: Playthrough, advice: [Advice], id: Int) -> List<Block> {
  var all = playthrough.spells.filter(it => it.cauldron == id).map(begun)
  if playthrough.kitchen.cauldrons[id] is :filled(food) {
    // Older food that's poured in moves only the end, so that holding never overlaps cooking.
    cooking = all.last() else panic("a cauldron is filled only by cooking in it")
    to = food.good_until(playthrough.kitchen.holding)
    all.push(Block { stage: :holding, recipe: food.recipe, from: cooking.to, to })
  }

  all + advice.filter(it => it.cauldron == id).filter_map(proposed)
}

fn begun(spell: Spell) -> Block {
  stage: Stage = if spell.is_soak { :soaking } else { :cooking }
  Block { stage, recipe: spell.recipe, from: spell.from, to: spell.to }
}

fn proposed(advice: Advice) -> Block? {
  (recipe, minutes) = match advice.job {
    :start(it) => (it.recipe, if it.recipe.soak > 0 { it.recipe.soak } else { it.recipe.cook })
    :light(_) => (Recipe.beans, Recipe.beans.cook)
    :send | :throw_out => return none
  }

  Block { stage: :proposed, recipe, from: advice.at, to: advice.at + minutes }
}
