import ./clock { at, tick }
import ./fixtures { one_site, with_sites }
import ./food { Holding }
import ./planner { Plan }
import ./playing { advised_day, missed }
import ./playthrough { Playthrough }
import ./recipes { Supply }
import ./script { Order, Script }
import ./sketches { Sketch }

fn to_soak(playthrough: Playthrough) -> Int {
  Plan(playthrough.kitchen, playthrough.deliveries).proposals
    .filter(it => it.recipe == :beans)
    .sum(it => it.portions)
}

test "beans are soaked for a dinner that the other stores can't cover, near or far" {
  (people, drive, lentils, outcome): (Int, Int, Int, List<Int>) =
    each((400, 80, 0, [400, 400, 0]), (400, 80, 20, [0, 400, 0]), (600, 10, 0, [600, 600, 0]))
  script = one_site(people, drive, [(:dry_beans, 100), (:lentils, lentils)])
  playthrough = advised_day(:written(script), 120)
  expect missed(playthrough) == outcome and playthrough.kitchen.served == 3 * people - outcome.sum()
}

test "beans get just the cauldrons that breakfast and lunch can spare" {
  // The lentils make two sittings. At two hours' drive, lunch has time for one round of cooking.
  (people, drive, dinners) =
    each((1200, 120, 600), (1500, 120, 300), (1800, 120, 0), (1200, 10, 1200))
  stores: [(Supply, Int)] = [
    (:lentils, people / 10),
    (:dry_beans, 200),
    (:water, 5000),
    (:gas, 100),
    (:oil, 100),
  ]
  expect missed(advised_day(:written(one_site(people, drive, stores)), 120))
    == [0, 0, people - dinners]
}

test "beans leave a cauldron for a delivery that an earlier sitting is waiting on" {
  var script = one_site(1500, 10, [(:dry_beans, 200), (:water, 5000)])
  script.deliveries.push(Order { supply: :tarhana, amount: 30, at: at(8, 10) })
  expect to_soak(Playthrough(:written(script), 120)) == 600

  // The other four make 1,200 breakfasts in the one round that there's time for, and then soak too.
  expect missed(advised_day(:written(script), 120)) == [300, 1500, 0]
}

test "beans make up just what a delivery won't, and all of it if that's too late" {
  (due, soaked) = each((at(15, 0), 200), (at(19, 0), 400))
  var script = one_site(400, 80, [(:dry_beans, 100)])
  script.deliveries.push(Order { supply: :lentils, amount: 10, at: due })
  playthrough = advised_day(:written(script), 120)
  expect to_soak(Playthrough(:written(script), 120)) == soaked and missed(playthrough)[2] == 0
}

test "beans aren't proposed once they'd be too late for dinner" {
  var playthrough = Playthrough(:written(one_site(400, 80, [(:dry_beans, 100)])), 120)
  playthrough.advance_to(at(9, 5))
  expect to_soak(playthrough) == 400
  playthrough.advance_to(at(9, 10))
  expect to_soak(playthrough) == 0
}

test "the menu's stew gives way to a smaller one, if it would take water that the lentils need" {
  script = one_site(68, 5, [(:lentils, 10), (:dry_beans, 2), (:water, 105)])
  expect to_soak(Playthrough(:written(script), 120)) == 4
  expect missed(advised_day(:written(script), 120)) == [0, 0, 0]
}

type Village = Int where 0 <= it <= 900
type Kilos = Int where 0 <= it <= 150
type Liters = Int where 0 <= it <= 2000
type Scale = Int where 1 <= it <= 3

// Food keeps for two hours in this test, and has to get there.
type Journey = Int where 1 <= it <= 24

// Three cauldrons are enough for any sitting here, which leaves three for beans.
test "a lone site is fed all that its lentils can make, and then all the dinners that its beans can" (
  people: Village,
  drive: Journey,
  lentils: Kilos,
  beans: Kilos,
  water: Liters,
) {
  set_time_limit(10m)
  stores: [(Supply, Int)] = [(:lentils, lentils), (:dry_beans, beans), (:water, water)]
  soup = min(lentils * 1000 / 50, water * 1000 / 500)
  stew = min(beans * 1000 / 80, (water * 1000 - soup * 500) / 700)
  eating = [soup, soup - people, max(soup - 2 * people, 0) + stew].map(it => it.clamp(0, people))
  expect missed(advised_day(:written(one_site(people, drive * tick, stores)), 120))
    == eating.map(it => people - it)
}

fn expect_soaking_costs_nothing(take script: Script, holding: Holding) {
  script.deliveries.retain(it => it.supply != :dry_beans)

  // The night shift uses up whole kilos, so that it leaves none.
  script.beans -= script.beans % 25
  script.stores[:dry_beans] = script.beans * 80 / 1000
  unsoaked = missed(advised_day(:written(script), holding))
  script.stores[:dry_beans] = 200
  soaked = missed(advised_day(:written(script), holding))
  expect soaked[0] <= unsoaked[0] and soaked[0] + soaked[1] <= unsoaked[0] + unsoaked[1]
}

test "soaking costs nobody their breakfast or lunch, if there's no news" (
  sketch: Sketch,
  holding: Holding,
  times_over: Scale,
) {
  set_time_limit(10m)
  var script: Script = sketch.lean_drill(at(6, 0))
  for edit site in script.sites { site.people = min(site.people * times_over, 2000) }
  expect_soaking_costs_nothing(script, holding)
}

test "soaking allows for a delivery that comes before lunch's proposals are due" {
  stores: [(Supply, Int)] = [(:water, 944), (:gas, 19), (:oil, 10), (:lentils, 26)]
  var script = with_sites([(622, 130), (5, 5), (338, 35)], stores)
  script.deliveries = [
    Order { supply: :oil, amount: 6, at: at(6, 5) },
    Order { supply: :rice, amount: 2, at: at(9, 5) },
    Order { supply: :rice, amount: 1, at: at(12, 40) },
  ]
  expect_soaking_costs_nothing(script, 180)
}

test "soaking allows for a late batch that would free other food for a far site" {
  stores: [(Supply, Int)] = [
    (:water, 1289), (:gas, 25), (:oil, 28), (:lentils, 16), (:tarhana, 29), (:canned_beans, 1),
    (:rice, 28), (:bulgur, 1),
  ]
  var script = with_sites([(238, 5), (408, 5), (582, 5), (582, 50)], stores, beans: 25)
  script.deliveries.push(Order { supply: :bulgur, amount: 2, at: at(7, 40) })
  expect_soaking_costs_nothing(script, 60)
}

test "soaking allows for the batches' being sized afresh after each start" {
  stores: [(Supply, Int)] = [
    (:water, 417), (:gas, 9), (:oil, 12), (:tarhana, 8), (:rice, 1), (:bulgur, 42),
  ]
  sites = [(253, 5), (6, 5), (138, 150), (138, 150), (138, 150)]
  expect_soaking_costs_nothing(with_sites(sites, stores), 150)
}
