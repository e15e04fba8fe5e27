// What the tests of the rules have in common.
import ./camp { Site }
import ./cauldron { BatchSize, CauldronId }
import ./clock { Minute, at }
import ./food { Holding }
import ./kitchen { Kitchen }
import ./recipes { Supply }
import ./scenarios { Scenario, valley }
import ./script { Cue, Event, Order, Script }
import ./stock { Stock }

// A Scenario can't be generated, since no script that's drawn at random keeps the rules.
pub type BuiltIn = late_tanker | gas_leak | aftershock | unscripted(u16)

pub fn BuiltIn.scenario(self) -> Scenario {
  match self {
    :late_tanker => :late_tanker
    :gas_leak => :gas_leak
    :aftershock => :aftershock
    :unscripted(seed) => :unscripted(seed)
  }
}

// A kitchen at 06:00 with 500 people to feed, and 1,000 liters or kilos of all that isn't `scarce`.
pub fn small_kitchen(scarce: [(Supply, Size)] = [], holding: Holding = 120) -> Kitchen {
  var stock = Stock()
  for supply in Supply.all {
    stock.add(supply, scarce.first_where(it => it.0 == supply).map(it => it.1) else 1_000_000)
  }

  Kitchen(at(6, 0), holding, stock, valley([200, 100, 100, 50, 50]))
}

pub fn wait_until(edit kitchen: Kitchen, time: Minute) {
  while kitchen.now < time { kitchen.advance() }
}

// Returns what left for each site.
pub fn send(edit kitchen: Kitchen, id: CauldronId) -> List<Int> {
  before = kitchen.camps.map(camp => camp.unserved())
  kitchen.send(id)
  List.filled_by(before.size, i => kitchen.camps[i].unserved() - before[i])
}

// It's 07:30. The older soup will keep as far as the nearest three sites, and the newer to all
// five.
pub fn two_soups(older: (CauldronId, BatchSize), newer: (CauldronId, BatchSize)) -> Kitchen {
  var kitchen = small_kitchen(holding: 60)
  kitchen.start(older.0, :lentil, older.1)
  wait_until(edit kitchen, at(6, 40))
  kitchen.start(newer.0, :lentil, newer.1)
  wait_until(edit kitchen, at(7, 30))
  kitchen
}

// It's 08:10, with lentil soup ready in cauldron 0 for all five sites, and tarhana on the burner in
// cauldron 1.
pub fn with_tarhana_on(portions: BatchSize, since: Minute) -> Kitchen {
  var kitchen = small_kitchen()
  kitchen.start(0, :lentil, portions)
  wait_until(edit kitchen, since)
  kitchen.start(1, :tarhana, portions)
  wait_until(edit kitchen, at(8, 10))
  kitchen
}

pub fn cue(time: Minute, event: Event) -> Cue { Cue { at: time, event, message: "" } }

// A trainer's drill, with an empty site, and two deliveries of one supply.
pub fn hatay() -> Script {
  stores: [(Supply, Int)] = [(:water, 150), (:gas, 10), (:oil, 10), (:lentils, 20)]
  Script {
    title: "Hatay",
    briefing: "",
    sites: [
      Site { name: "Liman", people: 200, drive: 40 },
      Site { name: "Çarşı", people: 100, drive: 10 },
      Site { name: "Köprü", people: 0, drive: 20 },
    ],
    stores: Map.of(stores, it => it),
    beans: 0,
    deliveries: [
      Order { supply: :water, amount: 100, at: at(10, 0) },
      Order { supply: :water, amount: 200, at: at(11, 0) },
      Order { supply: :canned_beans, amount: 20, at: at(19, 25) },
    ],
    events: [
      cue(at(6, 30), :headcount(2, 100)),
      cue(at(9, 0), :delay(0, at(12, 0))),
      cue(at(10, 30), :cancel(1)),
    ],
  }
}

pub fn hatay_with(more: [Cue]) -> Script { Script { ..hatay(), events: hatay().events + more } }

// A drill with sites of these headcounts and drives, and no news. It has plenty of water, gas and
// oil, unless `stores` says otherwise.
pub fn with_sites(sites: [(Int, Int)], stores: [(Supply, Int)], beans: Int = 0) -> Script {
  var script = Script {
    title: "Plain",
    briefing: "",
    sites: List.filled_by(sites.size, i => Site {
      name: "Site {i + 1}",
      people: sites[i].0,
      drive: sites[i].1,
    }),
    stores: Map(),
    beans,
    deliveries: [],
    events: [],
  }

  basics: [(Supply, Int)] = [(:water, 1000), (:gas, 50), (:oil, 50)]
  for (supply, amount) in basics + stores { script.stores[supply] = amount }
  script
}

pub fn one_site(people: Int, drive: Int, stores: [(Supply, Int)], beans: Int = 0) -> Script {
  with_sites([(people, drive)], stores, beans: beans)
}

// A drill with the most of everything, and the widest names.
pub fn largest() -> Script {
  names = ["W".repeat(16), "M".repeat(16), "Kahramanmaraş 12", "Büyük Dalyan Köy", "難".repeat(16)]
  supplies: [Supply] = [
    :water, :water, :water, :canned_beans, :canned_beans, :gas, :oil, :lentils, :dry_beans,
    :canned_beans,
  ]
  Script {
    title: "W".repeat(40),
    briefing: "W".repeat(300),
    sites: List.filled_by(5, i => Site {
      name: names[i],
      people: 2000,
      drive: [180, 5, 90, 60, 120][i],
    }),
    stores: Map.of(Supply.all, it => (it, 10_000)),
    beans: 300,
    deliveries: List.filled_by(10, i => Order {
      supply: supplies[i],
      amount: 10_000,
      at: if i < 5 { at(12, 55) } else { at(19, 55) },
    }),
    events: List.filled_by(30, i => Cue {
      at: at(6, 5) + 25 * i,
      event: if i < 2 {
        :delay(3 + i, at(19, 55))
      } else {
        :headcount(i / 2 % 5, if i % 2 == 0 { -1 } else { 1 })
      },
      message: "W".repeat(120),
    }),
  }
}
