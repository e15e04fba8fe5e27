// The rehearsal that's on the screen, and its clock.
import storage
import widgets/toasts
import ./rules/advice { advise, due_now, next_stop }
import ./rules/clock { Minute, tick }
import ./rules/kitchen { Refusal }
import ./rules/planner { Plan }
import ./rules/playthrough { Move }
import ./rules/rehearsal { Rehearsal }
import ./rules/scenarios { Scenario }
import ./rules/words

// When another tab moves the drill on, this one stops, so that two clocks never run at once.
live saved = storage.slot("rehearsal", Rehearsal {}, on.outside_change: pause())

pub var is_running = false
pub var stops_for_news = true

pub live rehearsal = @saved.value.checked()
pub live scenario = @rehearsal.scenario
pub live drill = @scenario.drill()
pub live playthrough = @rehearsal.replay()
pub live kitchen = @playthrough.kitchen
pub live now = @kitchen.now
pub live awaited = @playthrough.deliveries.sorted_by(it => it.due)
pub live plan = Plan(@kitchen, @playthrough.deliveries)
pub live advice = advise(@playthrough)
pub live due = @advice.filter(it => it.at <= @now)
pub live can_undo = not @rehearsal.turns.is_empty()

task run_clock {
  run while @is_running

  loop {
    // A clock that won't stop goes slower, to leave time to think.
    await sleep(if @stops_for_news { 400ms } else { 1500ms })
    stop = next_stop(@playthrough)
    go_to(@now + tick)
    if @playthrough.is_over() or (@stops_for_news and @now == stop) { pause() }
  }
}

fn change<E>(step: fn(edit Rehearsal) fails E) fails E {
  @saved.change(it => {
    it = it.checked()
    step(edit it)
  })
}

fn go_to(time: Minute) { change(it => it.now = time) }

pub fn pause() { @is_running = false }

pub fn run_or_pause() { @is_running = not @is_running and not @playthrough.is_over() }

pub fn set_stops_for_news(stops: Bool) { @stops_for_news = stops }

pub fn skip_ahead() {
  pause()
  go_to(next_stop(@playthrough))
}

pub fn play(move: Move) {
  change(it => it.play(move)) catch refusal { toasts.show(explain(refusal), kind: :warning) }
}

// Does the jobs that are showing, and not any that those give rise to.
pub fn do_all_due() {
  for job in due_now(@playthrough) { play(job.move()) }
}

pub fn undo() {
  pause()
  change(it => it.undo())
}

// A new drill keeps the holding time that was chosen last.
pub fn begin(take chosen: Scenario) {
  pause()
  @saved.set(Rehearsal { scenario: chosen, holding: @kitchen.holding })
}

fn explain(refusal: Refusal) -> Text {
  match refusal {
    :in_use => "That cauldron is in use."
    :short_of(supply) => "The stores are short of {words.supply_name(supply)}."
    :not_soaked => "There are no soaked beans in that cauldron."
    :not_ready => "There's no cooked food in that cauldron."
    :nobody_to_feed => "That food can't reach anyone who needs it in time."
    :older_first(id) => "Cauldron {id + 1} is older, and has to go first."
    :cannot_pour => "Food can be poured only into the same dish, cooked, with room for all of it."
  }
}
