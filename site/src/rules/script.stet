// A drill's whole day, as it's written: what it begins with, and what goes wrong. Amounts are in
// whole liters or kilos.
import json { Json }
import ./camp { Site }
import ./clock { Minute }
import ./recipes { Supply }
import ./stock { Stock }

// How many milliliters make a liter, or grams a kilo.
pub const per_unit = 1000

// A delivery as it's first promised.
pub data Order { supply: Supply, amount: Int, at: Minute }

// A site or a delivery is named by its place in the script's list, counting from 0.
pub type Event =
  | headcount(site: Int, change: Int)
  | road(site: Int, drive: Int)
  | loss(Supply, amount: Int)
  | delay(delivery: Int, until: Minute)
  | cancel(delivery: Int)

// The message, which may be empty, is said over the radio before the figures.
pub data Cue { at: Minute, event: Event, message: Text }

// `beans` is how many portions the night shift has put to soak, out of these stores.
pub data Script {
  title: Text,
  briefing: Text,
  sites: List<Site>,
  stores: Map<Supply, Int>,
  beans: Int,
  deliveries: List<Order>,
  events: List<Cue>,
}

// This is what a drill's file holds, too.
pub Script is Json { is_saved = true }

// The stores have none of a supply that they don't list.
pub fn Script.stored(self, supply: Supply) -> Int { @stores.get(supply) else 0 }

pub fn Script.stock(self) -> Stock {
  var stock = Stock()
  for supply in Supply.all { stock.add(supply, @stored(supply) * per_unit) }
  stock
}
