// What the tests of the rules have in common.
import ./clock { Minute, at }
import ./food { Holding }
import ./kitchen { Kitchen }
import ./recipes { Supply }
import ./stock { Stock }

// A kitchen at 06:00 with 500 people to feed, and 1,000 liters or kilos of all that isn't `scarce`.
pub fn small_kitchen(scarce: [(Supply, Size)] = [], holding: Holding = 120) -> Kitchen {
  var stock = Stock()
  for supply in Supply.all {
    stock.add(supply, scarce.first_where(it => it.0 == supply).map(it => it.1) else 1_000_000)
  }

  Kitchen(at(6, 0), holding, stock, [200, 100, 100, 50, 50])
}

pub fn wait_until(edit kitchen: Kitchen, time: Minute) {
  while kitchen.now < time { kitchen.advance() }
}
