// Lets the coordinator choose a batch, and see what it would cost before starting it.
import widgets/dialog
import ../rules/cauldron { BatchSize, CauldronId, cauldron_size }
import ../rules/kitchen { Kitchen }
import ../rules/meals { Meals }
import ../rules/outlook { Gain, gains_from }
import ../rules/planner { Proposal }
import ../rules/recipes { Recipe, Supply }
import ../rules/words
import ../session

// Each recipe on the menu is followed by its stand-in.
const choices: List<Recipe> = [:lentil, :tarhana, :beans, :canned_beans, :rice, :bulgur]

pub view BatchDialog(id: CauldronId, proposal: Proposal?, on.close) {
  var recipe = proposal?.recipe else Recipe.lentil
  var typed = "{proposal?.portions else cauldron_size}"
  live portions = read_portions(@typed)
  live after = after_starting(session.kitchen, id, @recipe, @portions)

  fn start() {
    size = @portions else return
    session.play(:start(id, @recipe, size))
    on.close()
  }

  <dialog.Dialog class="roomy" aria-label="Fill cauldron {id + 1}" on.close={on.close()}>
    <form on.submit={start()}>
      <h2>"Fill cauldron {id + 1}"</h2>
      <div class="recipes" role="radiogroup" aria-label="Recipe">
        for choice in choices {
          <Choice recipe={choice} is_chosen={choice == @recipe} on.choose={@recipe = choice}/>
        }
      </div>
      <label class="portions">"Portions" <input inputmode="numeric" value={edit @typed}/></label>
      <div class="effects" role="status">
        if @portions is some(size) {
          <Needs recipe={@recipe} portions={size}/>
          if @after is some(kitchen) { <Effects id={id} portions={size} after={kitchen}/> }
        } else {
          <p class="short">"A cauldron takes 1 to {cauldron_size} whole portions."</p>
        }
      </div>
      <footer>
        <button type="button" on.click={on.close()}>"Cancel"</button>
        <button class="primary" disabled={@after is none}>
          if @recipe.soak > 0 { "Put to soak" } else { "Start cooking" }
        </button>
      </footer>
    </form>
  </dialog.Dialog>
}

fn read_portions(typed: Str) -> BatchSize? { BatchSize.of(try typed.trim().to_int()) }

fn after_starting(
  kitchen: Kitchen,
  id: CauldronId,
  recipe: Recipe,
  portions: BatchSize?,
) -> Kitchen? {
  var after = kitchen
  after.start(id, recipe, try portions) catch _ { return none }
  after
}

view Choice(recipe: Recipe, is_chosen: Bool, on.choose) {
  name = words.recipe_name(recipe)
  most = session.kitchen.stock.most_of(recipe)

  <label class="choice food-{recipe.name}">
    <input
      type="radio"
      name="recipe"
      aria-label={name}
      checked={is_chosen}
      autofocus={is_chosen}
      on.change={on.choose()}
    />
    <span>
      <strong>{name}</strong>" "<i lang="tr">{words.turkish_name(recipe)}</i>
      <small>
        if recipe.soak > 0 { "{words.span(recipe.soak)} soak + " }
        "{words.span(recipe.cook)} · "
        <span class.short={most == 0}>"enough for {most.with_commas()}"</span>
      </small>
    </span>
  </label>
}

view Needs(recipe: Recipe, portions: Int) {
  <ul class="needs">
    for supply in Supply.all.filter(it => recipe.takes(it) > 0) {
      needed = recipe.takes(supply) * portions
      on_hand = session.kitchen.stock.of(supply)
      <li class.short={needed > on_hand}>
        <span>{supply.label}</span>
        <strong>{words.amount(supply, needed)}</strong>
        <small>
          if needed > on_hand {
            "{words.amount(supply, needed - on_hand)} short"
          } else {
            "of {words.amount(supply, on_hand)}"
          }
        </small>
      </li>
    }
  </ul>
}

view Effects(id: CauldronId, portions: Int, after: Kitchen) {
  meals_now = Meals(session.kitchen, session.playthrough.deliveries)
  meals_after = Meals(after, session.playthrough.deliveries)
  gains = gains_from(id, session.kitchen, after)

  if gains.any(it => it.more > 0) {
    <p>{describe(gains, portions)}</p>
  } else {
    <p class="short">"As things stand, this would feed nobody more within its holding time."</p>
  }
  <p>
    "Meals still possible: {meals_now.possible().with_commas()} now, "
    <strong>"{meals_after.possible().with_commas()} afterward"</strong>"."
  </p>
}

fn describe(gains: [Gain], portions: Int) -> Text {
  own = gains.filter(it => it.is_served and it.more > 0)
  freed = gains.filter(it => not it.is_served and it.more > 0)
  spare = portions - gains.sum(it => it.more)
  var sentences = List<Text>()
  if not own.is_empty() {
    sentences.push(
      "This would feed {listed(own)}{if spare > 0 { ", with {spare} to spare" } else { "" }}."
    )
  } else if gains.first_where(it => it.is_served) is some(first) {
    sentences.push("This wouldn't add to the number who eat {first.sitting.name}.")
  }

  if not freed.is_empty() {
    sentences.push("It would free other food to feed {listed(freed)}.")
  }

  sentences.join(" ")
}

fn listed(gains: [Gain]) -> Text {
  gains.map(it => "{it.more.with_commas()} more at {it.sitting.name}").join(" and ")
}
