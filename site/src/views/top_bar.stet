// The clock, and the controls that are always in reach.
import icons { Icon }
import ../rules/clock { Minute, current_sitting }
import ../rules/food { holding_times }
import ../rules/words
import ../session

pub view TopBar(on.new_drill, on.help) {
  <header class="top-bar dark">
    <div class="title">
      <img src="/icon.svg" alt="" width="36" height="36"/>
      <div>
        <h1>"Relief Kitchen"</h1>
        <small>{session.drill.title}</small>
      </div>
    </div>
    <DrillClock/>
    <div class="settings">
      <label>
        <input
          type="checkbox"
          role="switch"
          checked={session.stops_for_news}
          on.change={session.set_stops_for_news(checked)}
        />
        "Stop for news"
      </label>
      <label>
        "Holding time"
        <select
          disabled={session.playthrough.is_over()}
          value={session.kitchen.holding}
          on.change={session.play(:hold(value))}
        >
          for minutes in holding_times {
            <option value="{minutes}">{words.span(minutes)}</option>
          }
        </select>
      </label>
      <button class="ghost" disabled={not session.can_undo} on.click={session.undo()}>
        <Icon name={icons.undo_2}/>"Undo"
      </button>
      <button class="ghost" on.click={on.new_drill()}>
        <Icon name={icons.list_restart}/>"New drill"
      </button>
      <button
        class="ghost icon"
        aria-label="How it works"
        data-tip="How it works"
        on.click={on.help()}
      >
        <Icon name={icons.circle_question_mark}/>
      </button>
    </div>
  </header>
}

view DrillClock() {
  <div class="clock">
    <div>
      <time>{words.time(session.now)}</time>
      <small>{next_event(session.now)}</small>
    </div>
    <button
      class="run"
      class.primary={session.due.is_empty()}
      disabled={session.playthrough.is_over()}
      on.click={session.run_or_pause()}
    >
      if session.is_running {
        <Icon name={icons.pause}/>"Pause"
      } else {
        <Icon name={icons.play}/>"Run"
      }
    </button>
    <button disabled={session.playthrough.is_over()} on.click={session.skip_ahead()}>
      <Icon name={icons.skip_forward}/>"Skip ahead"
    </button>
  </div>
}

fn next_event(now: Minute) -> Text {
  sitting = current_sitting(now) else return "The day is over"
  if sitting.is_open(now) { return "{sitting.label} until {words.time(sitting.closes)}" }
  "{sitting.label} at {words.time(sitting.opens)}"
}
