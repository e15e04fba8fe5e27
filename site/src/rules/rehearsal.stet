// All that's saved of a playthrough is its scenario and the coordinator's moves. The rest is found
// by playing those again, so nothing in the browser's storage can put the kitchen outside its
// rules.
import json { Json }
import ./advice { follow_advice }
import ./clock { Minute, day_ends, day_starts }
import ./food { Holding, holding_times }
import ./playthrough { Playthrough, Move }
import ./scenarios { Scenario }

pub data Turn { at: Minute, move: Move }

// `holding` is the holding time that the day began with.
pub data Rehearsal {
  scenario: Scenario = :late_tanker,
  holding: Holding = 120,
  turns: List<Turn> = [],
  now: Minute = day_starts,
}

pub Rehearsal is Json

// One that was saved with a holding time that isn't on offer gives way to a new one, as it does if
// it can't be read. Holding itself can't rule those out, since a saved type can't be narrowed.
pub fn Rehearsal.checked(self) -> Rehearsal {
  is_on_offer = holding_times.has(@holding) and @turns.all(turn => if turn.move is :hold(holding) {
    holding_times.has(holding)
  } else {
    true
  })

  if is_on_offer { self } else { Rehearsal {} }
}

pub fn Rehearsal.replay(self) -> Playthrough {
  var playthrough = Playthrough(@scenario, @holding)
  for turn in @turns {
    playthrough.advance_to(turn.at)

    // A saved move is refused only if it was edited, or saved under other rules. It's left out.
    playthrough.play(turn.move) catch _ { continue }
  }

  playthrough.advance_to(@now)
  playthrough
}

// The whole day with every proposal followed, under the holding times that the coordinator chose.
pub fn Rehearsal.as_advised(self) -> Playthrough {
  var playthrough = Playthrough(@scenario, @holding)
  for turn in @turns.filter(it => it.move is :hold(_)) {
    follow_advice(edit playthrough, turn.at)
    playthrough.play(turn.move) catch _ { panic("a holding time is never refused") }
  }

  follow_advice(edit playthrough, day_ends)
  playthrough
}

// Fails with the kitchen's Refusal, and then records nothing.
pub fn Rehearsal.play(edit self, move: Move) {
  var playthrough = @replay()
  playthrough.play(move)
  @turns.push(Turn { at: playthrough.kitchen.now, move })
}

// Takes back the last move, and puts the clock back to when it was made.
pub fn Rehearsal.undo(edit self) {
  if @turns.pop() is some(turn) { @now = turn.at }
}
