import ./clock { tick }

// A drill in which nothing goes wrong.
pub fn quiet_drill(take kitchen: Kitchen) -> Drill {
  sites = kitchen.camps.map(camp => Site { name: "", people: camp.headcount, drive: camp.travel })
  Drill { sites, kitchen, deliveries: [], cues: [] }
}

test "the tanker comes at its delayed time, and only once" {
  var drill = Drill(:late_tanker, 120)
  drill.advance_to(at(15, 25))
  expect drill.kitchen.stock.of(:water) == 800_000
  expect drill.deliveries.map(it => (it.promised, it.due)) == [(at(10, 0), at(15, 30))]
  drill.advance_to(at(15, 30))
  expect drill.reports.last()?.text == "1,000 L of water has arrived."
  drill.advance_to(at(23, 0))
  expect drill.kitchen.stock.of(:water) == 1_800_000 and drill.kitchen.now == day_ends
}

test "food that's left in a cauldron gets a warning, and is then thrown out" {
  var drill = Drill(:aftershock, 60)
  drill.play(:start(0, :lentil, 120))
  drill.advance_to(at(9, 0))
  expect drill.reports.map(it => (it.at, it.text)) == [
    (at(7, 20), "Only 30 min is left for 120 portions still in the kitchen."),
    (at(7, 30), "Breakfast has begun, with 1,150 people still waiting."),
    (at(7, 55), "Thrown out: 120 portions past the holding time."),
    (at(9, 0), "Breakfast is over. 1,150 people went without."),
  ]
}

test "food gets one warning before it's thrown out, whatever the holding time" (holding: Holding) {
  var drill = Drill(:aftershock, holding)
  drill.play(:start(0, :lentil, 120))
  drill.advance_to(at(6, 50) + holding - 20)
  expect drill.reports.count(it => it.text.ends_with("still in the kitchen.")) == 1
}

test "every cue of every scenario is heard" (scenario: Scenario) {
  var drill = Drill(scenario, 120)
  drill.advance_to(day_ends)
  for cue in scenario.script().cues {
    expect drill.reports.any(report => report.at == cue.at and report.text.starts_with(cue.cause))
  }

  expect drill.deliveries.is_empty()
}

// Food is served as the clock ticks, so a van that came between ticks could be counted in vain.
test "every drive takes a whole number of ticks" (scenario: Scenario) {
  var drill = Drill(scenario, 120)
  while not drill.is_over() {
    expect drill.kitchen.camps.all(camp => camp.travel > 0 and camp.travel % tick == 0)
    drill.advance()
  }
}
