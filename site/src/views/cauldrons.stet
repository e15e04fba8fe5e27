// The six cauldrons: what's in each, and what the page proposes for it.
import icons { Icon }
import ../rules/advice { Advice }
import ../rules/cauldron { CauldronId, cauldron_count }
import ../rules/choosing { Substitution }
import ../rules/clock { Minute, Sitting }
import ../rules/food { Food }
import ../rules/planner { Idle, Proposal }
import ../rules/radio { near_limit }
import ../rules/recipes { Recipe }
import ../rules/timing { is_too_soon }
import ../rules/words
import ../session
import ./bar { Bar }
import ./batch_dialog { BatchDialog }
import ./pot { Pot }
import ./pour_dialog { PourDialog }
import ./send_dialog { SendDialog }

pub view Cauldrons() {
  <section aria-label="Cauldrons">
    <header>
      <h2>"Cauldrons"</h2>
      <p class="prompt">{prompt(session.due.size)}</p>
      <button
        class.primary={not session.due.is_empty()}
        disabled={session.due.is_empty()}
        on.click={session.do_all_due()}
      >
        <Icon name={icons.check_check}/>"Do all that's due"
      </button>
    </header>
    <div class="cauldrons">
      for id in 0..cauldron_count { <Card id={id}/> }
    </div>
  </section>
}

fn prompt(due: Int) -> Text {
  if due == 0 { return "Nothing is due. Run the clock, or skip ahead." }
  "{due.with_noun("job is", "jobs are")} due now."
}

view Card(id: CauldronId) {
  live cauldron = session.kitchen.cauldrons[id]
  live advice = session.advice.first_where(it => it.cauldron == id)
  live is_due = session.due.any(it => it.cauldron == id)

  <article
    tabindex="-1"
    id="cauldron-{id + 1}"
    class="panel"
    class.due={@is_due}
    aria-label="Cauldron {id + 1}"
  >
    <span class="numeral" aria-hidden="true">"{id + 1}"</span>
    <Pot cauldron={@cauldron} now={session.now}/>
    match @cauldron {
      :empty => <Empty
        id={id}
        proposal={if @advice?.job is some(:start(it)) { some(it) } else { none }}
      />
      :soaking(portions, until) => <Soaking
        id={id}
        portions={portions}
        until={until}
        advice={@advice}
      />
      :filled(food) if session.now < food.ready_at => <Cooking food={food}/>
      :filled(food) => <Ready id={id} food={food} is_in_the_way={@advice?.job == :throw_out}/>
    }
  </article>
}

view Empty(id: CauldronId, proposal: Proposal?) {
  var is_choosing = false

  fn choose() {
    session.pause()
    @is_choosing = true
  }

  if proposal is some(batch) {
    <Proposed proposal={batch}/>
  } else {
    <span class="badge">"Empty"</span>
    <div class="about"><p>{explain_idle(session.plan.why_idle())}</p></div>
  }
  <footer>
    if proposal is some(batch) {
      verb = if batch.recipe.soak > 0 { "Soak" } else { "Start" }
      <button
        class="advised"
        aria-label="{verb} cauldron {id + 1}"
        on.click={session.play(:start(id, batch.recipe, batch.portions))}
      >
        {verb}
      </button>
    }
    <button
      class.ghost={proposal is not none}
      aria-label="Choose for cauldron {id + 1}"
      on.click={choose()}
    >
      "Choose…"
    </button>
  </footer>
  if @is_choosing {
    <BatchDialog id={id} proposal={proposal} on.close={@is_choosing = false}/>
  }
}

fn explain_idle(reason: Idle) -> Text {
  match reason {
    :day_over => "The day is over."
    :not_needed(sitting) => "It isn't needed for {sitting.name}."
    :too_late => "No new batch could be served in time."
    :only_dry_beans(sitting) =>
      "Only dry beans are left, and they can't be ready for {sitting.name}."
    :short_of(supply) => "There's too little {words.supply_name(supply)} to cook with."
    :all_proposed => "The proposals take all that's left."
    :nothing_left => "There's nothing left to cook."
  }
}

view Proposed(proposal: Proposal) {
  <span class="badge primary">"Proposed"</span>
  <div class="about">
    <h3>{words.recipe_name(proposal.recipe)}</h3>
    <p>"{words.portions(proposal.portions)} for {proposal.sitting.name}"</p>
    if proposal.start_at > session.now { <p>"Best started at {words.time(proposal.start_at)}"</p> }
    if proposal.recipe.soak > 0 {
      <p>"Must soak for {words.span(proposal.recipe.soak)} first"</p>
    } else {
      <SpoilWarning recipe={proposal.recipe} sitting={proposal.sitting}/>
    }
    if proposal.substitution is some(substitution) {
      <p class="substitution">{explain_substitution(substitution)}</p>
    }
  </div>
}

// Start and Light act at once, whatever time is advised.
view SpoilWarning(recipe: Recipe, sitting: Sitting) {
  if is_too_soon(session.kitchen, recipe, sitting) {
    <p class="too-soon">"Cooked now, it would spoil before {sitting.name}"</p>
  }
}

fn explain_substitution(substitution: Substitution) -> Text {
  reason: Text = match substitution.objection {
    :not_soaked => "no time to soak"
    :too_slow => "no time to cook it"
    :short_of(supply) => "short of {words.supply_name(supply)}"
    :must_save(supply) => "to save {words.supply_name(supply)}"
  }

  "Instead of {words.recipe_name(substitution.usual).lower_ascii()}: {reason}"
}

view Soaking(id: CauldronId, portions: Int, until: Minute, advice: Advice?) {
  left = until - session.now

  <span class="badge wet">
    if left > 0 { "Soaking" } else { "Soaked" }
  </span>
  <div class="about soaking">
    <h3>{words.recipe_name(:beans)}</h3>
    <p>{words.portions(portions)}</p>
    <Bar part={Recipe.beans.soak - left} whole={Recipe.beans.soak}/>
    if left > 0 { <p>"Soaking until {words.time(until)}"</p> }
    if advice is some(next) and next.job is :light(sitting) {
      <p>"Light at {words.time(next.at)} for {sitting.name}"</p>
      if left <= 0 { <SpoilWarning recipe={:beans} sitting={sitting}/> }
    }
  </div>
  <footer>
    <button
      class="advised"
      aria-label="Light cauldron {id + 1}"
      disabled={left > 0}
      on.click={session.play(:light(id))}
    >
      "Light"
    </button>
    <ThrowOut id={id}/>
  </footer>
}

view Cooking(food: Food) {
  <span class="badge warning">"Cooking"</span>
  <div class="about">
    <h3>{words.recipe_name(food.recipe)}</h3>
    <p>{words.portions(food.portions)}</p>
    <Bar part={food.recipe.cook - (food.ready_at - session.now)} whole={food.recipe.cook}/>
    <p>"Ready at {words.time(food.ready_at)}"</p>
  </div>
}

view Ready(id: CauldronId, food: Food, is_in_the_way: Bool) {
  var is_sharing = false
  var is_pouring = false
  live pours = session.kitchen.pours_from(id)

  fn share() {
    session.pause()
    @is_sharing = true
  }

  fn pour() {
    session.pause()
    @is_pouring = true
  }

  holding = session.kitchen.holding
  left = food.good_until(holding) - session.now
  is_near_limit = left <= near_limit

  if is_near_limit {
    <span class="badge danger">"Near its limit"</span>
  } else {
    <span class="badge success">"Ready"</span>
  }
  <div class="about ready" class.near-limit={is_near_limit}>
    <h3>{words.recipe_name(food.recipe)}</h3>
    <p>{words.portions(food.portions)}</p>
    <Bar part={left} whole={holding}/>
    <p>"Serve by {words.time(food.good_until(holding))}"</p>
    if is_in_the_way { <p class="substitution">"This cauldron is needed"</p> }
  </div>
  <footer>
    if not @pours.is_empty() {
      <button class="pour" aria-label="Pour into… from cauldron {id + 1}" on.click={pour()}>
        "Pour into…"
      </button>
    }
    <button
      class.advised={not is_in_the_way}
      aria-label="Send cauldron {id + 1}"
      on.click={share()}
    >
      "Send…"
    </button>
    <ThrowOut id={id} is_advised={is_in_the_way}/>
  </footer>
  if @is_sharing {
    <SendDialog id={id} food={food} on.close={@is_sharing = false}/>
  }
  if @is_pouring {
    <PourDialog id={id} food={food} pours={@pours} on.close={@is_pouring = false}/>
  }
}

view ThrowOut(id: CauldronId, is_advised: Bool = false) {
  <button
    class={if is_advised { "advised" } else { "ghost" }}
    aria-label="Throw out cauldron {id + 1}"
    on.click={session.play(:throw_out(id))}
  >
    "Throw out"
  </button>
}
