// Lists the cauldrons that can take a cooked dish, with what each would then hold.
import widgets/dialog
import ../rules/cauldron { CauldronId }
import ../rules/food { Food }
import ../rules/kitchen { Pour }
import ../rules/words
import ../session

pub view PourDialog(id: CauldronId, food: Food, pours: List<Pour>, on.close) {
  fn pour(into: CauldronId) {
    session.play(:pour(id, into))
    on.close()
  }

  <dialog.Dialog aria-label="Pour cauldron {id + 1} into another" on.close={on.close()}>
    <div class="stack">
      <h2>"Pour cauldron {id + 1} into…"</h2>
      <p class="muted">
        "{words.recipe_name(food.recipe)}, {words.portions(food.portions)}. "
        "All of it goes, which frees the cauldron."
      </p>
      for it in pours {
        <Choice pour={it} food={food} on.choose={pour(it.into)}/>
      }

      // Another tab can move the drill on while this is open.
      if pours.is_empty() {
        <p class="alert warning">"No cauldron can take it any longer."</p>
      }
      <button on.click={on.close()}>"Cancel"</button>
    </div>
  </dialog.Dialog>
}

view Choice(pour: Pour, food: Food, on.choose) {
  holding = session.kitchen.holding
  serve_by = words.time(pour.mixed.good_until(holding))
  held = session.kitchen.cauldrons[pour.into].ready_food(session.now) else return
  newer = if held.ready_at > food.ready_at { held } else { food }

  <button class="choice food-{food.recipe.name}" on.click={on.choose()}>
    <strong>"Cauldron {pour.into + 1}"</strong>
    <span>"Would hold {words.portions(pour.mixed.portions)}, to be served by {serve_by}"</span>
    if newer.ready_at > pour.mixed.ready_at {
      <span class="sooner">
        "The newer batch, of {newer.portions}, would otherwise keep until "
        "{words.time(newer.good_until(holding))}"
      </span>
    }
  </button>
}
