// How many meals remain possible, and the supplies that they'd be made from.
import icons { Icon }
import ../rules/clock { current_sitting }
import ../rules/delivery { Delivery }
import ../rules/meals { Meals }
import ../rules/recipes { Supply }
import ../rules/words
import ../session
import ./bar { Bar }

pub view Stores() {
  <section class="panel" aria-label="Meals and stores">
    <MealsLeft/>
    <dl class="utilities">
      <Utility supply={:water}><Icon name={icons.droplet}/></Utility>
      <Utility supply={:gas}><Icon name={icons.flame}/></Utility>
    </dl>
    <dl class="pantry">
      for supply in Supply.all.filter(it => it is not :water | :gas) {
        amount = session.kitchen.stock.of(supply)
        <div class.out={amount == 0}>
          <dt>{supply.label}</dt>
          <dd>{words.amount(supply, amount)}</dd>
        </div>
      }
    </dl>
    <div class="awaited">
      for delivery in session.awaited.filter(it => it.supply is not :water | :gas) {
        <small class.late={delivery.due > delivery.promised}>
          "{delivery.supply.label}: {expected(delivery)}"
        </small>
      }
    </div>
  </section>
}

view MealsLeft() {
  live meals = Meals(session.kitchen, session.playthrough.deliveries)

  <div class="meals" class.short={@meals.is_short()}>
    <h2>"Meals still possible"</h2>
    <p class="figure">
      <strong>{@meals.possible().with_commas()}</strong>
      " for {@meals.needed.with_commas()} needed today"
    </p>
    <Bar part={@meals.possible()} whole={@meals.needed}/>
    if @meals.out_of_reach > 0 and current_sitting(session.now) is some(sitting) {
      <p class="out-of-reach">
        "{words.people(@meals.out_of_reach)} can't be reached in time for {sitting.name}."
      </p>
    }
    <p class="detail">{breakdown(@meals)}</p>
  </div>
}

fn breakdown(meals: Meals) -> Text {
  var text =
    "{meals.started.with_commas()} under way, and {meals.in_store.portions.with_commas()} more"
  if meals.is_room_the_limit {
    text += ", which is all that the cauldrons have room for in the time left"
  } else if meals.in_store.portions > 0 {
    text += " by the thriftiest recipes"
  }

  if meals.in_store.limit is some(supply) {
    text += " before the {words.supply_name(supply)} runs out"
  }

  if not meals.to_throw_out.is_empty() {
    text += ". That needs the beans in {words.cauldrons(meals.to_throw_out)} thrown out"
  }

  if meals.on_order > 0 {
    text += ". Deliveries would add {meals.on_order.with_commas()}"
  }

  text + "."
}

view Utility(supply: Supply, children: view()) {
  live at_dawn = session.drill.stock().of(supply)
  live amount = session.kitchen.stock.of(supply)

  <div class="utility-{supply.name}" class.out={@amount == 0}>
    <dt>children() {supply.label}</dt>
    <dd class="amount">{words.amount(supply, @amount)}</dd>
    <dd class="level">
      <Bar part={@amount} whole={@at_dawn}/>
      for delivery in session.awaited.filter(it => it.supply == supply) {
        <small class.late={delivery.due > delivery.promised}>{expected(delivery)}</small>
      }
    </dd>
  </div>
}

fn expected(delivery: Delivery) -> Text {
  due = "{words.amount(delivery.supply, delivery.amount)} due at {words.time(delivery.due)}"
  late = delivery.due - delivery.promised
  if late > 0 { "{due}, {words.span(late)} late" } else { due }
}
