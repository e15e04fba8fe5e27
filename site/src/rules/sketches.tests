// Drills for the tests to draw at random, from the whole of what a trainer may write.
import ./camp { Site, SiteId }
import ./clock { day_starts, tick }
import ./fixtures { cue }
import ./ranges { Drive }
import ./recipes { Recipe, Supply }
import ./script { Event, Order, Script }
import ./vetting { Drill }

type People = Int where 0 <= it <= 2000
type Stored = Int where 0 <= it <= 10_000
type Amount = Int where 1 <= it <= 10_000
type Beans = Int where 0 <= it <= 300
type Place = Int where 0 <= it < 10

// A time, in ticks since the day began.
pub type When = Int where 1 <= it <= 167

type Mishap =
  | come(SiteId, People)
  | leave(SiteId, People)
  | road(SiteId, Drive)
  | loss(Supply, Amount)
  | delay(Place, When)
  | cancel(Place)

// Drawn stores are mostly too small to cook from, so `is_stocked` adds to them.
pub data Sketch {
  first_site: (People, Drive),
  other_sites: [(People, Drive)?; 4],
  stores: [Stored; 9],
  is_stocked: Bool,
  beans: Beans,
  deliveries: [(Supply, Amount, When)?; 10],
  mishaps: [(When, Mishap)?; 30],
}

// Leaves out the beans, and each mishap, if they would break a rule.
pub fn Sketch.drill(self) -> Drill {
  sites = [@first_site] + @other_sites.filter_map(it => it)
  extra = if @is_stocked { 500 } else { 0 }
  var drill: Drill = Script {
    title: "Drawn",
    briefing: "",
    sites: List.filled_by(sites.size, i => Site {
      name: "Site {i}",
      people: sites[i].0,
      drive: sites[i].1 * tick,
    }),
    stores: Map.of(Supply.all, it => (it, min(@stores[Int(it)] + extra, 10_000))),
    beans: 0,
    deliveries: @deliveries
      .filter_map(it => it)
      .map(it => Order { supply: it.0, amount: it.1, at: time(it.2) }),
    events: [],
  }

  if Drill.of(Script { ..drill, beans: @beans }) is some(next) { drill = next }
  for (when, mishap) in @mishaps.filter_map(it => it) {
    events = drill.events + [cue(time(when), event(mishap))]
    if Drill.of(Script { ..drill, events }) is some(next) { drill = next }
  }

  drill
}

// A drill with smaller sites, and stores that will run out. It has no news after `time`, though its
// deliveries still come.
pub fn Sketch.lean_drill(self, time: Int) -> Drill {
  var lean = self
  lean.is_stocked = false
  lean.first_site.0 %= 900
  for edit site in lean.other_sites { site = site.map(it => (it.0 % 400, it.1)) }
  for supply in Supply.all {
    lean.stores[Int(supply)] = supply_for_beans(supply) + @stores[Int(supply)] % plenty_of(supply)
  }

  for i, edit delivery in lean.deliveries {
    delivery = if i < 3 {
      delivery.map(it => (it.0, 1 + it.1 % plenty_of(it.0), it.2))
    } else {
      none
    }
  }

  drill = lean.drill()
  Script { ..drill, events: drill.events.filter(it => it.at <= time) }
}

// Enough for the night shift, in whole liters or kilos.
fn supply_for_beans(supply: Supply) -> Int { (Recipe.beans.takes(supply) * 300).ceil_div(1000) }

table plenty_of(supply: Supply) -> Int {
  :water => 1500
  else   => 50
}

pub fn time(when: When) -> Int { day_starts + when * tick }

fn event(mishap: Mishap) -> Event {
  match mishap {
    :come(site, people) => :headcount(site, people)
    :leave(site, people) => :headcount(site, -people)
    :road(site, drive) => :road(site, drive * tick)
    :loss(supply, amount) => :loss(supply, amount)
    :delay(delivery, until) => :delay(delivery, time(until))
    :cancel(delivery) => :cancel(delivery)
  }
}
