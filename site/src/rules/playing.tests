// Ways for the tests to play a day, and to read how it went.
import ./advice { due_now, follow_advice }
import ./camp { Site }
import ./clock { Sitting, day_ends, tick }
import ./food { Holding }
import ./kitchen { Kitchen, Tally }
import ./playthrough { Move, Playthrough }
import ./scenarios { Scenario }

// A drill in which nothing goes wrong.
pub fn quiet_playthrough(take kitchen: Kitchen) -> Playthrough {
  sites = kitchen.camps.map(camp => Site { name: "", people: camp.headcount, drive: camp.travel })
  Playthrough.quiet(sites, kitchen)
}

pub fn advised_day(scenario: Scenario, holding: Holding) -> Playthrough {
  var playthrough = Playthrough(scenario, holding)
  follow_advice(edit playthrough, day_ends)
  playthrough
}

pub type Wait = Int where 0 <= it <= 24
type Deed = own(Move) | as_advised
pub type Deeds = [(Wait, Deed); 24]

// Plays as a coordinator who dawdles, and only sometimes takes advice. Returns how things stand
// after each deed.
pub fn play_on(
  edit playthrough: Playthrough,
  deeds: Deeds,
  longest_wait: Wait = 24,
  keeps_holding: Bool = true,
) -> List<Playthrough> {
  var steps = List<Playthrough>()
  for (wait, deed) in deeds {
    playthrough.advance_to(playthrough.kitchen.now + wait % (longest_wait + 1) * tick)
    if playthrough.is_over() { break }
    if not (keeps_holding and deed is :own(:hold(_))) { carry_out(edit playthrough, deed) }
    steps.push(playthrough)
  }

  steps
}

fn carry_out(edit playthrough: Playthrough, deed: Deed) {
  match deed {
    :own(move) => playthrough.play(move) catch _ {}
    :as_advised => if due_now(playthrough).first() is some(advice) {
      playthrough.play(advice.move())
    }
  }
}

// The kitchens that such a coordinator passes through from dawn, who may change the holding time.
pub fn kitchens_along(scenario: Scenario, deeds: Deeds) -> List<Kitchen> {
  var playthrough = Playthrough(scenario, 120)
  play_on(edit playthrough, deeds, keeps_holding: false).map(it => it.kitchen)
}

// There's one for each site, once the sitting has closed.
pub fn tallies_at(playthrough: Playthrough, sitting: Sitting) -> List<Tally> {
  playthrough.kitchen.tallies.filter(it => it.sitting == sitting)
}

// How many ate at breakfast, lunch and dinner.
pub fn fed(playthrough: Playthrough) -> List<Int> {
  Sitting.all.map(sitting => tallies_at(playthrough, sitting).sum(it => it.fed))
}

// How many went without at each.
pub fn missed(playthrough: Playthrough) -> List<Int> {
  Sitting.all.map(sitting => tallies_at(playthrough, sitting).sum(it => it.missed))
}
