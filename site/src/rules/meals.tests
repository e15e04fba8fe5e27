import ./advice { follow_advice }
import ./camp { SiteId }
import ./cauldron { BatchSize }
import ./clock { Sitting, at }
import ./fixtures { cue, hatay, one_site, small_kitchen, wait_until, with_tarhana_on }
import ./food { Holding }
import ./playing { Deeds, Wait, missed, play_on, quiet_playthrough }
import ./playthrough { Playthrough }
import ./ranges { Crowd, Drive }
import ./recipes { Recipe, Supply }
import ./scenarios { valley }
import ./script { Script }
import ./sketches { Sketch }

test "the meals that remain possible leave out food that nobody will eat" {
  var kitchen = small_kitchen(scarce: [(:water, 330_000), (:canned_beans, 20_000)])
  kitchen.start(0, :lentil, 300)
  kitchen.start(1, :lentil, 300)
  tanker = Delivery { id: 0, supply: :water, amount: 50_000, promised: at(10, 0), due: at(10, 0) }

  // The last 30 liters make 100 portions of canned beans, and 100 of bulgur.
  in_store = Capacity { portions: 200, limit: :water }
  expect Meals(kitchen, [tanker]) == Meals { needed: 1500, started: 500, in_store, on_order: 250 }

  wait_until(edit kitchen, at(6, 50))
  kitchen.send(0)
  wait_until(edit kitchen, at(7, 30))
  expect Meals(kitchen, []) == Meals { needed: 1200, started: 200, in_store, on_order: 0 }

  // With ten minutes left, the second cauldron can only reach the 80 who wait at the stadium.
  wait_until(edit kitchen, at(8, 40))
  expect Meals(kitchen, []).possible() == 280
}

test "no meal is still possible once it's too late to cook one" {
  var kitchen = small_kitchen()
  wait_until(edit kitchen, at(19, 45))
  expect Meals(kitchen, []).possible() == 0
}

test "an ingredient counts for just as long as the kitchen could get a meal of it to anyone" {
  recipe = Recipe.all[each(0..Recipe.all.size)]
  others = Recipe.all.filter(it => it != recipe).map(it => (it.staple, Size(0)))
  var kitchen = small_kitchen(scarce: others, holding: 240)
  while kitchen.now < day_ends {
    var trial = copy kitchen
    while trial.now < day_ends {
      trial.start(0, recipe, 1) catch _ {}
      trial.light(0) catch _ {}
      trial.send(0) catch _ {}
      trial.advance()
    }

    expect (Meals(kitchen, []).possible() > 0) == (trial.served > 0)
    kitchen.advance()
  }
}

test "the meals under way allow for what's on the burner" {
  expect Meals(with_tarhana_on(250, at(8, 10)), []).started == 500
}

test "a site is out of reach once the quickest dish would get there as the sitting closes" {
  // The drive to Tepeköy now takes 70 minutes.
  var playthrough = Playthrough(:late_tanker, 120)
  playthrough.advance_to(at(12, 20))
  expect Meals(playthrough.kitchen, playthrough.deliveries).out_of_reach == 0
  playthrough.advance_to(at(12, 25))
  meals = Meals(playthrough.kitchen, playthrough.deliveries)
  expect meals.out_of_reach == 85 and meals.is_short() and meals.possible() > meals.needed
}

test "a cauldron on the burner has room only once its food is ready" {
  var playthrough = Playthrough(:late_tanker, 120)
  playthrough.advance_to(at(18, 50))
  playthrough.play(:start(0, :lentil, 300))
  playthrough.advance_to(at(19, 0))
  meals = Meals(playthrough.kitchen, playthrough.deliveries)
  expect meals.started == 300 and meals.in_store == Capacity { portions: 1500, limit: none }
}

type Ticks = Int where 0 <= it <= 24

// A kitchen at `time`, with no end of supplies. Each batch was started so many ticks earlier.
fn busy_kitchen(
  time: Minute,
  holding: Holding,
  drives: [Drive; 5],
  batches: [(Ticks, Recipe, BatchSize)?; 6],
) -> Kitchen {
  var kitchen = small_kitchen(holding: holding)
  for supply in Supply.all { kitchen.deliver(supply, 100_000_000) }
  for i, drive in drives { kitchen.change_road(i, drive * tick) }
  loop {
    for id in 0..cauldron_count {
      (ago, recipe, portions) = batches[id] else continue
      if kitchen.now == time - ago * tick { kitchen.start(id, recipe, portions) }
    }

    if kitchen.now == time { return kitchen }
    kitchen.advance()
  }
}

// Keeps every cauldron full of the quickest dish, and counts what's ready in time to reach a site.
fn cooked_flat_out(take kitchen: Kitchen) -> Int {
  var cooked = 0
  while kitchen.now < day_ends {
    for id in 0..cauldron_count {
      kitchen.throw_out(id) catch _ {}
      kitchen.start(id, :canned_beans, 300) catch _ { continue }
      if kitchen.camps.any(camp => kitchen.now + 25 + camp.travel < day_ends) { cooked += 300 }
    }

    kitchen.advance()
  }

  cooked
}

test "the stores and the deliveries add just what the cauldrons could cook in time" (
  ticks_left: Ticks,
  drives: [Drive; 5],
  batches: [(Ticks, Recipe, BatchSize)?; 6],
  oil_for: u16,
) {
  var kitchen = busy_kitchen(day_ends - ticks_left * tick, 120, drives, batches)
  room = cooked_flat_out(kitchen)

  // There's oil for just so many portions, until more comes.
  kitchen.lose(:oil, kitchen.stock.of(:oil) - oil_for * 10)
  oil = Delivery { id: 0, supply: :oil, amount: 100_000, promised: kitchen.now, due: kitchen.now }
  meals = Meals(kitchen, [oil])

  // Beans that are still soaking are too late to be eaten, and would give their oil back.
  most =
    oil_for + kitchen.cauldrons.sum(it => if it is :soaking(portions, _) { portions } else { 0 })
  expect meals.in_store.portions == min(room, most)
  expect meals.in_store.portions + meals.on_order == room
  expect (meals.in_store.limit == :oil) == (most < room)
  expect meals.is_room_the_limit == (most >= room)
  expect meals.to_throw_out.is_empty() == (min(room, most) == min(room, oil_for))
}

// Whether anyone at this site would eat at this sitting, if a batch were lit for it at every tick.
fn could_be_fed(kitchen: Kitchen, site: SiteId, sitting: Sitting) -> Bool {
  var trial = Kitchen(kitchen.now, kitchen.holding, kitchen.stock, valley([0, 0, 0, 0, 0]))
  trial.change_headcount(site, 1)
  trial.change_road(site, kitchen.camps[site].travel)
  while trial.now < sitting.closes {
    for id in 0..cauldron_count {
      trial.send(id) catch _ {}
      trial.throw_out(id) catch _ {}
    }

    trial.start(trial.now / tick % cauldron_count, :canned_beans, 1)
    trial.advance()
  }

  trial.served > 0
}

test "the meals are short if there's anyone whom no food could reach in time" (
  sitting: Sitting,
  ticks_left: Ticks,
  holding: Holding,
  drives: [Drive; 5],
  batches: [(Ticks, Recipe, BatchSize)?; 6],
) {
  kitchen = busy_kitchen(sitting.closes - (ticks_left + 1) * tick, holding, drives, batches)
  far = kitchen.camps.filter(camp => not could_be_fed(kitchen, camp.site, sitting))
  var hungry = far.sorted_by(camp => -camp.travel).map(camp => (camp.travel, Int(camp.headcount)))

  // Each batch goes to the farthest people that it can, which leaves those that others reach best.
  for cauldron in kitchen.cauldrons {
    :filled(food) = cauldron else continue
    var left = Int(food.portions)
    for edit site in hungry {
      served_at = max(max(kitchen.now, food.ready_at) + site.0, sitting.opens)
      if served_at >= sitting.closes or served_at > food.ready_at + holding { continue }
      portions = min(left, site.1)
      site.1 -= portions
      left -= portions
    }
  }

  stranded = hungry.sum(site => site.1)
  meals = Meals(kitchen, [])
  expect meals.out_of_reach == stranded
  expect meals.is_short() == (stranded > 0 or meals.possible() < meals.needed)
}

test "however a sitting goes on, at least as many go without as are said to be out of reach" (
  sitting: Sitting,
  ticks_left: Ticks,
  holding: Holding,
  drives: [Drive; 5],
  batches: [(Ticks, Recipe, BatchSize)?; 6],
  deeds: Deeds,
) {
  set_time_limit(10m)
  kitchen = busy_kitchen(sitting.closes - (ticks_left + 1) * tick, holding, drives, batches)
  var playthrough = quiet_playthrough(kitchen)
  var said = Meals(kitchen, []).out_of_reach
  if each(true, false) {
    for step in play_on(edit playthrough, deeds, longest_wait: 1)
        .filter(it => it.kitchen.now < sitting.closes) {
      said = max(said, Meals(step.kitchen, []).out_of_reach)
    }
  }

  follow_advice(edit playthrough, sitting.closes)
  expect missed(playthrough)[Int(sitting)] >= said
}

// All that the panel says could have been served by the end of the day.
fn upper_limit(playthrough: Playthrough) -> Int {
  meals = Meals(playthrough.kitchen, playthrough.deliveries)
  playthrough.kitchen.served + meals.possible() + meals.on_order
}

test "however the day goes on, nothing adds to the meals still possible, and no more are served" (
  sketch: Sketch,
  holding: Holding,
  deeds: Deeds,
  longest_wait: Wait,
) {
  set_time_limit(10m)

  // A batch that's started at 08:05 can keep for both breakfast and lunch.
  quiet_from = each(at(6, 0), at(8, 0), at(8, 45))
  var playthrough = Playthrough(:written(sketch.lean_drill(quiet_from)), holding)
  playthrough.advance_to(min(quiet_from, at(8, 0)))
  steps = [copy playthrough] + play_on(edit playthrough, deeds, longest_wait: longest_wait)
  follow_advice(edit playthrough, day_ends)
  limits =
    steps.filter(it => it.kitchen.now >= quiet_from).map(upper_limit) + [playthrough.kitchen.served]
  expect limits == limits.sorted().reversed()
}

test "one batch of beans counts at lunch or at dinner, but not at both" {
  playthrough =
    Playthrough(:written(one_site(100, 10, [(:dry_beans, 24)], beans: 300)), each(60, 240))
  expect Meals(playthrough.kitchen, []).possible() == 100
}

test "a site's spare food counts at the next sitting, if it will keep" {
  (holding, meals): (Holding, Int) = each((240, 300), (180, 200))
  var script = one_site(300, 10, [(:bulgur, 24)])
  script.events.push(cue(at(8, 40), :headcount(0, -100)))
  var playthrough = Playthrough(:written(script), holding)
  playthrough.advance_to(at(8, 5))
  playthrough.play(:start(0, :bulgur, 300))
  follow_advice(edit playthrough, at(8, 40))
  expect Meals(playthrough.kitchen, []).possible() == meals
  follow_advice(edit playthrough, day_ends)
  expect playthrough.kitchen.served == meals
}

// Plays the day out with nothing new started, and any beans lit at this time.
fn served_if_lit_at(take kitchen: Kitchen, time: Minute) -> Int {
  before = kitchen.served
  while kitchen.now < day_ends {
    if kitchen.now == time {
      kitchen.light(5) catch _ {}
    }

    var oldest_first = List.filled_by(cauldron_count, id => id)
    oldest_first.sort_by(id => kitchen.cauldrons[id].ready_food(kitchen.now)?.ready_at else 0)
    for id in oldest_first {
      kitchen.send(id) catch _ {}
    }

    kitchen.advance()
  }

  kitchen.served - before
}

// With one site there are no shares to get in the way, so the upper limit can be met.
test "all that's counted as under way to a lone site could be eaten there" (
  people: Crowd,
  drive: Drive,
  holding: Holding,
  beans: BatchSize,
  batches: [(Ticks, BatchSize); 4],
) {
  set_time_limit(10m)
  script = one_site(people, drive * tick, [(:dry_beans, 24), (:bulgur, 100)], beans: beans)
  var playthrough = Playthrough(:written(script), holding)
  playthrough.advance_to(at(7, 30))
  for id, (pause, portions) in batches {
    playthrough.advance_to(playthrough.kitchen.now + pause / 2 * tick)
    playthrough.play(:start(id, :bulgur, portions))
  }

  var most = 0
  for time in max(playthrough.kitchen.now, at(9, 0))..day_ends by 30 {
    most = max(most, served_if_lit_at(playthrough.kitchen, time))
  }

  expect Meals(playthrough.kitchen, []).started == most
}

fn on_order(script: Script, now: Minute = at(6, 0)) -> Int {
  var playthrough = Playthrough(:written(script), 120)
  playthrough.advance_to(now)
  Meals(playthrough.kitchen, playthrough.deliveries).on_order
}

test "a delivery counts only if a batch started on its arrival could reach the nearest site" {
  var script = hatay()
  expect on_order(script) == 100
  script.deliveries[2].at = at(19, 20)
  expect on_order(script) == 200

  // The nearest site is now five minutes farther.
  script.events.push(cue(at(7, 0), :road(1, 15)))
  expect on_order(script, now: at(6, 55)) == 200 and on_order(script, now: at(7, 0)) == 100
}
