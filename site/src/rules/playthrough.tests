import ./advice { advise, follow_advice }
import ./clock { tick }
import ./fixtures { BuiltIn, cue, hatay, hatay_with }
import ./script { Script }
import ./sketches { Sketch, When }

test "the tanker comes at its delayed time, and only once" {
  var playthrough = Playthrough(:late_tanker, 120)
  playthrough.advance_to(at(15, 25))
  expect playthrough.kitchen.stock.of(:water) == 800_000
  expect playthrough.deliveries.map(it => (it.promised, it.due)) == [(at(10, 0), at(15, 30))]
  playthrough.advance_to(at(15, 30))
  expect playthrough.reports.last()?.text == "1,000 L of water has arrived."
  playthrough.advance_to(at(23, 0))
  expect playthrough.kitchen.stock.of(:water) == 1_800_000 and playthrough.kitchen.now == day_ends
}

test "food that's left in a cauldron gets a warning, and is then thrown out" {
  var playthrough = Playthrough(:aftershock, 60)
  playthrough.play(:start(0, :lentil, 120))
  playthrough.advance_to(at(9, 0))
  expect playthrough.reports.map(it => (it.at, it.text)) == [
    (at(7, 20), "Only 30 min is left for 120 portions still in the kitchen."),
    (at(7, 30), "Breakfast has begun, with 1,150 people still waiting."),
    (at(7, 55), "Thrown out: 120 portions past the holding time."),
    (at(9, 0), "Breakfast is over. 1,150 people went without."),
  ]
}

test "food gets one warning before it's thrown out, whatever the holding time" (holding: Holding) {
  var playthrough = Playthrough(:aftershock, holding)
  playthrough.play(:start(0, :lentil, 120))
  playthrough.advance_to(at(6, 50) + holding - 20)
  expect playthrough.reports.count(it => it.text.ends_with("still in the kitchen.")) == 1
}

test "every cue of every scenario is heard" (built_in: BuiltIn) {
  var playthrough = Playthrough(built_in.scenario(), 120)
  playthrough.advance_to(day_ends)
  for cue in built_in.scenario().drill().events {
    expect playthrough.reports.any(
      report => report.at == cue.at and report.text.starts_with(cue.message)
    )
  }

  expect playthrough.deliveries.is_empty()
}

// Food is served as the clock ticks, so a van that came between ticks could be counted in vain.
test "every drive takes a whole number of ticks" (built_in: BuiltIn) {
  var playthrough = Playthrough(built_in.scenario(), 120)
  while not playthrough.is_over() {
    expect playthrough.kitchen.camps.all(camp => camp.travel > 0 and camp.travel % tick == 0)
    playthrough.advance()
  }
}

// What leaves for each site, of 150 portions of soup that are started at 06:00 and sent at 06:50.
fn soup_shares(script: Script) -> List<Int> {
  var playthrough = Playthrough(:written(script), 120)
  playthrough.play(:start(0, :lentil, 150))
  playthrough.advance_to(at(6, 50))
  playthrough.play(:send(0))
  playthrough.kitchen.camps.map(camp => camp.unserved())
}

test "a tie goes to the site that's listed first, and an empty or distant site gets nothing" {
  expect soup_shares(hatay()) == [75, 38, 37]
  expect soup_shares(Script { ..hatay(), events: hatay().events[1..] }) == [100, 50, 0]
  expect soup_shares(hatay_with([cue(at(6, 45), :road(0, 125))])) == [0, 75, 75]
  expect soup_shares(hatay_with([cue(at(6, 45), :road(0, 120))])) == [75, 38, 37]
}

fn heard_at(playthrough: Playthrough, time: Minute) -> List<Text> {
  playthrough.reports.filter(it => it.at == time).map(it => it.text)
}

test "a delay or a cancellation is of one delivery, and the radio says which" {
  var playthrough = Playthrough(:written(hatay()), 120)
  playthrough.advance_to(at(9, 0))
  expect playthrough.deliveries.map(it => it.due) == [at(12, 0), at(11, 0), at(19, 25)]
  expect heard_at(playthrough, at(9, 0))[0]
    == "The 10:00 delivery of 100 L of water is now due at 12:00."
  playthrough.advance_to(at(11, 55))
  expect heard_at(playthrough, at(10, 30)) == ["The 11:00 delivery of 200 L of water is cancelled."]
  expect playthrough.kitchen.stock.of(:water) == 150_000
  playthrough.advance_to(at(12, 0))
  expect playthrough.kitchen.stock.of(:water) == 250_000
}

test "a loss takes just what's there before that minute's deliveries" {
  var playthrough = Playthrough(:written(hatay_with([cue(at(12, 0), :loss(:water, 200))])), 120)
  playthrough.advance_to(at(12, 0))
  expect heard_at(playthrough, at(12, 0))
    == ["We've lost 150 L of water.", "100 L of water has arrived."]
  expect playthrough.kitchen.stock.of(:water) == 100_000
}

test "the radio writes thousands with a comma" {
  crowd = [cue(at(8, 0), :headcount(1, 1800)), cue(at(8, 0), :headcount(1, -1200))]
  var playthrough = Playthrough(:written(hatay_with(crowd)), 120)
  playthrough.advance_to(at(8, 0))
  expect heard_at(playthrough, at(8, 0))
    == ["Çarşı has 1,800 more to feed.", "Çarşı has 1,200 fewer to feed."]
}

test "events at one time happen in the order listed" {
  var playthrough = Playthrough(
    :written(hatay_with([cue(at(8, 0), :headcount(2, 100)), cue(at(8, 0), :headcount(2, -150))])),
    120,
  )
  playthrough.advance_to(at(8, 0))
  expect playthrough.kitchen.camps[2].headcount == 50
}

test "a written drill's sites stay within their limits, and its deliveries come as last announced" (
  sketch: Sketch,
) {
  drill = sketch.drill()
  var playthrough = Playthrough(:written(drill), 120)
  while not playthrough.is_over() {
    playthrough.advance()
    expect playthrough.kitchen.camps.all(
      it => it.headcount <= 2000 and 5 <= it.travel <= 180 and it.travel % 5 == 0
    )
    past = drill.events.filter(it => it.at <= playthrough.kitchen.now).sorted_by(it => it.at)
    for id, order in drill.deliveries {
      var due: Minute? = order.at
      for cue in past {
        if cue.event is :delay(delayed, until) and delayed == id { due = until }
        if cue.event == :cancel(id) { due = none }
      }

      awaited = if due is some(time) and time > playthrough.kitchen.now { due } else { none }
      expect playthrough.deliveries.first_where(it => it.id == id)?.due == awaited
    }
  }
}

test "nothing that can be seen of a drill depends on the events still to come" (
  sketch: Sketch,
  when: When,
) {
  set_time_limit(10m)
  (drill, now) = (sketch.drill(), sketches.time(when))
  var whole = Playthrough(:written(drill), 120)
  var so_far =
    Playthrough(:written(Script { ..drill, events: drill.events.filter(it => it.at <= now) }), 120)
  follow_advice(edit whole, now)
  follow_advice(edit so_far, now)
  expect whole.kitchen == so_far.kitchen and whole.deliveries == so_far.deliveries
  expect whole.reports == so_far.reports and whole.spells == so_far.spells
  expect advise(whole) == advise(so_far)
}
