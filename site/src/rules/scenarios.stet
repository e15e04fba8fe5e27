// The drills that can be rehearsed: what each begins with, and what goes wrong.
import random
import ./camp { Site }
import ./clock { Minute, at, tick }
import ./recipes { Supply }
import ./script { Cue, Event, Order, Script }
import ./vetting { Drill }

// A trainer's drill is held whole, so a rehearsal of it doesn't depend on the one that's saved.
pub type Scenario = late_tanker | gas_leak | aftershock | unscripted(seed: u16) | written(Drill)

// The invented valley that the built-in drills are set in, with the drive to each site.
const valley_sites: [(Str, Int); 5] = [
  ("Stadyum", 10), ("Okul", 15), ("Pazar", 20), ("Zeytinlik", 25), ("Tepeköy", 35),
]

pub const stadium = 0
pub const school = 1
pub const market = 2
pub const grove = 3
pub const village = 4

// The places of their deliveries.
const tanker = 0
const gas_truck = 1

pub fn valley(headcounts: [Size; 5]) -> List<Site> {
  List.filled_by(5, i => Site {
    name: valley_sites[i].0,
    people: headcounts[i],
    drive: valley_sites[i].1,
  })
}

pub fn Scenario.drill(self) -> Drill {
  match self {
    :late_tanker => late_tanker()
    :gas_leak => gas_leak()
    :aftershock => aftershock()
    :unscripted(seed) => unscripted(seed)
    :written(drill) => drill
  }
}

fn late_tanker() -> Script {
  Script {
    title: "The late tanker",
    briefing: "There are 900 people to feed. The water will last if the tanker keeps its word.",
    sites: valley([312, 218, 164, 121, 85]),
    stores: stores(1010, 40),
    beans: 300,
    deliveries: [delivery(:water, 1000, at(10, 0))],
    events: [
      cue(at(6, 35), :headcount(stadium, 46), "A night bus has come in."),
      cue(at(8, 45), :delay(tanker, at(11, 30)), "The tanker is queuing at the pumping station."),
      cue(at(9, 50), :headcount(market, 135), "A cracked block of flats has been cleared."),
      cue(at(10, 40), :delay(tanker, at(15, 30)), "The bridge is closed to heavy vehicles."),
      cue(at(11, 45), :road(village, 70), "Rocks have fallen on the hill road."),
      cue(at(14, 45), :road(village, 35), "The hill road has been cleared."),
      cue(at(15, 50), :headcount(grove, 180), "Families have walked down from the farms."),
      cue(at(17, 15), :headcount(school, -58), "A coach has taken families to Mersin."),
    ],
  }
}

fn gas_leak() -> Script {
  Script {
    title: "A leak in the gas store",
    briefing: "Water is the least of your worries. Beans burn three times the gas that bulgur does.",
    sites: valley([287, 240, 193, 142, 108]),
    stores: stores(1400, 34),
    beans: 300,
    deliveries: [delivery(:water, 800, at(11, 0)), delivery(:gas, 24, at(15, 0))],
    events: [
      cue(at(7, 10), :loss(:gas, 10), "A cylinder's valve has been leaking all night."),
      cue(at(9, 30), :delay(tanker, at(13, 30)), "The tanker has a flat tire."),
      cue(at(10, 20), :headcount(school, 94), "A second row of tents has opened."),
      cue(
        at(14, 20),
        :delay(gas_truck, at(18, 40)),
        "The gas truck was sent to the hospital first.",
      ),
      cue(at(16, 10), :headcount(stadium, 77), "A rescue team is staying for dinner."),
    ],
  }
}

fn aftershock() -> Script {
  var full = stores(1900, 60)
  full[:bulgur] = 160
  Script {
    title: "Aftershock",
    briefing: "The stores are full, but the sites will outgrow six cauldrons, and roads will close.",
    sites: valley([365, 254, 231, 172, 128]),
    stores: full,
    beans: 300,
    deliveries: [delivery(:water, 1200, at(12, 0))],
    events: [
      cue(at(9, 40), :headcount(stadium, 420), "An aftershock has driven people out of doors."),
      cue(at(10, 10), :road(grove, 55), "Rubble is blocking the ring road."),
      cue(at(10, 30), :delay(tanker, at(16, 0)), "The tanker has to go around."),
      cue(at(11, 15), :headcount(market, 310), "The old quarter has been evacuated."),
      cue(at(11, 40), :road(village, 130), "A landslide has taken the hill road."),
      cue(at(15, 0), :road(village, 50), "A bulldozer has opened one lane."),
      cue(at(15, 40), :headcount(grove, 205), "Nobody wants to sleep indoors tonight."),
      cue(at(17, 45), :headcount(school, -140), "The tents by the school wall are being moved."),
      cue(at(17, 45), :headcount(stadium, 140), "The families from the school have come."),
    ],
  }
}

fn unscripted(seed: u16) -> Script {
  var rng = random.new(seed)
  var headcounts: [Size; 5] = [250, 180, 130, 90, 60]
  for edit headcount in headcounts { headcount += rng.below(100) }

  blocked = rng.below(5)
  var cues: List<Cue> = [
    cue(
      at(7, 0) + tick * rng.below(30),
      :delay(tanker, at(11, 0) + tick * rng.below(84)),
      "The tanker is held up.",
    ),
    cue(
      at(7, 0) + tick * rng.below(120),
      :road(blocked, valley_sites[blocked].1 + 15 + tick * rng.below(8)),
      "A road is down to one lane.",
    ),
    cue(
      at(7, 0) + tick * rng.below(100),
      :loss(:rice, 20 + rng.below(40)),
      "Rain has got into the store tent.",
    ),
  ]
  for site in 0..5 {
    time = at(6, 30) + tick * rng.below(140)
    cues.push(
      if rng.below(4) == 0 {
        cue(time, :headcount(site, -20 - rng.below(40)), "Some families have gone to relatives.")
      } else {
        cue(time, :headcount(site, 30 + rng.below(150)), "More tents have gone up.")
      }
    )
  }

  Script {
    title: "An unscripted day",
    briefing: "The headcounts, the delay and the mishaps are drawn afresh each time.",
    sites: valley(headcounts),
    stores: stores(950 + 10 * rng.below(40), 28 + rng.below(12)),
    beans: 300,
    deliveries: [delivery(:water, 1000, at(10, 0))],
    events: cues,
  }
}

fn stores(water: Int, gas: Int) -> Map<Supply, Int> {
  amounts: [(Supply, Int)] = [
    (:water, water), (:gas, gas), (:oil, 60), (:lentils, 80), (:tarhana, 30), (:dry_beans, 75),
    (:canned_beans, 40), (:rice, 90), (:bulgur, 100),
  ]
  Map.of(amounts, it => it)
}

fn delivery(supply: Supply, amount: Int, time: Minute) -> Order {
  Order { supply, amount, at: time }
}

fn cue(time: Minute, event: Event, message: Str) -> Cue { Cue { at: time, event, message } }
