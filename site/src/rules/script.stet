// A drill's whole day, as it's written: what it begins with, and what goes wrong. Amounts are in
// whole liters or kilos.
//
// A drill has a different type at each stage of its life:
// - A Script is a drill as it was typed or read from a file, so it may break the rules.
// - A Drill is a Script that keeps them (vetting.stet). It's what the page calls a drill.
// - A Scenario says which Drill to play. It names a built-in one, or holds a written one.
// - A Rehearsal is a Scenario and the coordinator's moves, which is what a reload keeps.
// - A Playthrough is how things stand once those moves have been played.
//
// Some things have one type as they're written, and another as they're played:
// - A Site is a tent site at dawn. Its Camp has its `people` and `drive` as they are now, as
//   `headcount` and `travel`, along with its food.
// - An Order is a delivery as it was first promised. Its Delivery is the same one while it's
//   awaited, in milliliters or grams, and may have been delayed.
//
// What the page calls an event is a Cue, which is a time, a radio message and the Event that then
// happens. So a script's `events` are Cues, and its `deliveries` are Orders. The names of those
// fields are in saved drills and downloaded files, and have to stay.
import json { Json }
import ./camp { Site }
import ./clock { Minute }
import ./recipes { Supply }
import ./stock { Stock }

// How many milliliters make a liter, or grams a kilo.
pub const per_unit = 1000

// A delivery as it's first promised.
pub data Order { supply: Supply, amount: Int, at: Minute }

// A site or a delivery is named by its place in the script's list, counting from 0.
pub type Event =
  | headcount(site: Int, change: Int)
  | road(site: Int, drive: Int)
  | loss(Supply, amount: Int)
  | delay(delivery: Int, until: Minute)
  | cancel(delivery: Int)

// The message, which may be empty, is said over the radio before the figures.
pub data Cue { at: Minute, event: Event, message: Text }

// `beans` is how many portions the night shift has put to soak, out of these stores.
pub data Script {
  title: Text,
  briefing: Text,
  sites: List<Site>,
  stores: Map<Supply, Int>,
  beans: Int,
  deliveries: List<Order>,
  events: List<Cue>,
}

// This is what a drill's file holds, too.
pub Script is Json { is_saved = true }

// The stores have none of a supply that they don't list.
pub fn Script.stored(self, supply: Supply) -> Int { @stores.get(supply) else 0 }

pub fn Script.stock(self) -> Stock {
  var stock = Stock()
  for supply in Supply.all { stock.add(supply, @stored(supply) * per_unit) }
  stock
}
