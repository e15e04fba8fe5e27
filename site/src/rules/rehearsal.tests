import ./clock { at }
import ./kitchen { Refusal }

test "undo goes back to just before the last move, and a refused move isn't one" {
  var rehearsal = Rehearsal { now: at(6, 20) }
  before = copy rehearsal
  rehearsal.play(:start(0, :rice, 100))
  rehearsal.now = at(6, 40)
  expect rehearsal.play(:send(0)) fails Refusal.not_ready
  rehearsal.undo()
  expect rehearsal == before
}

test "a saved move that breaks the rules has no effect" {
  turns: List<Turn> = [
    Turn { at: at(6, 0), move: :start(0, :tarhana, 100) },
    Turn { at: at(8, 35), move: :send(0) },
  ]
  kitchen = Rehearsal { turns, now: at(9, 0) }.replay().kitchen
  expect kitchen.served == 0 and kitchen.wasted == 100
}

test "a saved pour that breaks the rules has no effect" {
  starts = List.filled_by(3, id => Turn { at: at(6, 0), move: :start(id, :lentil, 100 + 50 * id) })
  (time, move): (Minute, Move) =
    each((at(6, 45), :pour(0, 1)), (at(6, 50), :pour(0, 0)), (at(6, 50), :pour(1, 2)))
  expect Rehearsal { turns: starts + [Turn { at: time, move }], now: at(7, 0) }.replay()
    == Rehearsal { turns: starts, now: at(7, 0) }.replay()
}
