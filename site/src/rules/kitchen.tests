import ./clock { at }
import ./fixtures { send, small_kitchen, two_soups, wait_until }
import ./ranges { Drive, Pause }
import ./scenarios { school, village }

test "a short batch is cooked, shared by headcount, and served when the sitting opens" {
  var kitchen = small_kitchen()
  kitchen.start(0, :lentil, 250)
  expect kitchen.stock.of(:water) == 875_000
  expect kitchen.start(0, :rice, 1) fails Refusal.in_use
  wait_until(edit kitchen, at(6, 45))
  expect kitchen.send(0) fails Refusal.not_ready
  kitchen.advance()
  kitchen.send(0)
  expect kitchen.camps.map(camp => camp.unserved()) == [100, 50, 50, 25, 25]
  wait_until(edit kitchen, at(7, 25))
  expect kitchen.served == 0
  kitchen.advance()
  expect kitchen.served == 250
  wait_until(edit kitchen, at(9, 0))
  expect kitchen.tallies.map(tally => tally.missed) == [100, 50, 50, 25, 25]
}

test "food that wouldn't last until the sitting isn't sent, and is thrown out" {
  var kitchen = small_kitchen(holding: 60)
  kitchen.start(0, :canned_beans, 200)
  wait_until(edit kitchen, at(6, 25))
  expect kitchen.send(0) fails Refusal.nobody_to_feed
  wait_until(edit kitchen, at(7, 30))
  expect kitchen.wasted == 200 and kitchen.cauldrons[0] == :empty
}

test "food that spoils in a van that's held up is never served" {
  var kitchen = small_kitchen(holding: 60)
  kitchen.start(0, :lentil, 250)
  wait_until(edit kitchen, at(6, 50))
  kitchen.send(0)
  kitchen.change_road(village, 65)
  wait_until(edit kitchen, at(9, 0))
  expect kitchen.served == 225 and kitchen.wasted == 25
}

test "newcomers eat a site's spare food at once, since it's counted as theirs" {
  // They come at the soup's last minute, or at the sitting's last tick.
  (holding, time): (Holding, Minute) = each((60, at(7, 50)), (240, at(8, 55)))
  var kitchen = small_kitchen(holding: holding)
  for id in 0..2 { kitchen.start(id, :lentil, 250) }
  wait_until(edit kitchen, at(6, 50))
  for id in 0..2 { kitchen.send(id) }
  kitchen.change_headcount(school, -30)
  wait_until(edit kitchen, time)
  kitchen.change_headcount(school, 30)
  expect kitchen.camps[1].need(:breakfast, holding).has == 100
  wait_until(edit kitchen, at(9, 0))
  expect kitchen.tallies[1].fed == 100 and kitchen.wasted == 0
}

test "beans can't be lit until they've soaked for eight hours" {
  var kitchen = small_kitchen()
  kitchen.start(0, :beans, 100)
  wait_until(edit kitchen, at(13, 55))
  expect kitchen.light(0) fails Refusal.not_soaked
  kitchen.advance()
  kitchen.light(0)
  expect kitchen.cauldrons[0]
    == :filled(Food { recipe: :beans, portions: 100, ready_at: at(15, 30) })
}

test "beans can be thrown out until they're lit, and give back just their gas and oil" {
  var kitchen = small_kitchen()
  kitchen.start(0, :beans, 100)
  wait_until(edit kitchen, each(at(6, 0), at(10, 0), at(14, 0), at(17, 0)))
  kitchen.throw_out(0)
  expect kitchen.cauldrons[0] == :empty and kitchen.wasted == 100
  expect Supply.all.map(it => 1_000_000 - kitchen.stock.of(it))
    == [70_000, 0, 0, 0, 0, 8000, 0, 0, 0]
  expect kitchen.throw_out(0) fails Refusal.not_ready
}

test "beans that have been lit can't be thrown out until they're cooked, and give nothing back" {
  var kitchen = small_kitchen()
  kitchen.start(0, :beans, 100)
  wait_until(edit kitchen, at(14, 0))
  kitchen.light(0)
  expect kitchen.throw_out(0) fails Refusal.not_ready
  wait_until(edit kitchen, at(15, 30))
  kitchen.throw_out(0)
  expect kitchen.stock.of(:gas) == 998_500 and kitchen.stock.of(:oil) == 999_000
}

test "pouring empties one cauldron into another, and changes nothing else" {
  var kitchen = small_kitchen()
  for id in 0..3 { kitchen.start(id, :lentil, [100, 150, 50][id]) }
  wait_until(edit kitchen, at(6, 50))
  var expected = copy kitchen
  expected.cauldrons[0] = :empty
  expected.cauldrons[1] = :filled(Food { recipe: :lentil, portions: 250, ready_at: at(6, 50) })
  kitchen.pour(0, 1)
  expect kitchen == expected
}

// Every pour that the kitchen accepts, as (from, into).
fn pours(kitchen: Kitchen) -> List<(Int, Int)> {
  var accepted = List<(Int, Int)>()
  for from in 0..cauldron_count {
    for into in 0..cauldron_count {
      var trial = copy kitchen
      trial.pour(from, into) catch _ { continue }
      accepted.push((from, into))
    }
  }

  accepted
}

test "food is poured only into another cauldron of the same dish, with room for all of it" {
  var kitchen = small_kitchen()
  for id in 0..3 { kitchen.start(id, :lentil, [150, 150, 151][id]) }
  kitchen.start(3, :bulgur, 10)
  kitchen.start(4, :tarhana, 10)
  wait_until(edit kitchen, at(6, 50))
  expect pours(kitchen) == [(0, 1), (1, 0)]
}

test "beans are poured, or poured into, only once they're cooked, and never with canned ones" {
  var kitchen = small_kitchen()
  for id in 0..3 { kitchen.start(id, :beans, 50) }
  wait_until(edit kitchen, at(14, 0))
  kitchen.light(0)
  kitchen.advance()
  kitchen.light(1)
  kitchen.start(3, :canned_beans, 50)
  wait_until(edit kitchen, at(15, 30))
  expect pours(kitchen).is_empty()
  kitchen.advance()
  expect pours(kitchen) == [(0, 1), (1, 0)]
}

test "two batches that are poured together keep only as long as the older, either way round" {
  (from, into): (CauldronId, CauldronId) = each((0, 1), (1, 0))
  var kitchen = two_soups((0, 150), (1, 50))
  kitchen.pour(from, into)
  var unsent = copy kitchen

  // By itself, the newer soup would have kept as far as all five sites, and until 08:30.
  expect send(edit kitchen, into) == [100, 50, 50, 0, 0]
  wait_until(edit unsent, at(7, 50))
  expect unsent.wasted == 0
  unsent.advance()
  expect unsent.wasted == 200
}

type Ticks = Int where 1 <= it <= 16

type Step =
  | start(CauldronId, Recipe, BatchSize)
  | light(CauldronId)
  | send_all
  | pour_all(into: CauldronId)
  | throw_out(CauldronId)
  | hold(Holding)
  | people(SiteId, i8)
  | road(SiteId, u8)

fn try_step(edit kitchen: Kitchen, step: Step) {
  match step {
    :start(id, recipe, portions) => kitchen.start(id, recipe, portions)
    :light(id) => kitchen.light(id)
    :send_all => for id in 0..cauldron_count {
      kitchen.send(id) catch _ {}
    }
    :pour_all(into) => for from in 0..cauldron_count {
      kitchen.pour(from, into) catch _ {}
    }
    :throw_out(id) => kitchen.throw_out(id)
    :hold(holding) => kitchen.set_holding(holding)
    :people(site, change) => kitchen.change_headcount(site, change)
    :road(site, travel) => kitchen.change_road(site, travel)
  }
}

test "every portion is in a cauldron, out for serving, served or thrown out" (
  steps: List<(Step, Ticks)>,
) {
  var kitchen = small_kitchen(scarce: [(:water, 400_000)], holding: 90)
  kitchen.start(0, :tarhana, 300)
  for (step, ticks) in steps {
    try_step(edit kitchen, step) catch _ {}
    for _ in 0..ticks { kitchen.advance() }
    held = kitchen.cauldrons.sum(it => it.portions()) + kitchen.camps.sum(it => it.unserved())
    expect kitchen.started == held + kitchen.served + kitchen.wasted
  }
}

// What can change while food is on its way. In a drill, a drive is a whole number of ticks.
type Upset = send(CauldronId) | hold(Holding) | people(SiteId, i8) | road(SiteId, Drive)

test "a site is counted as having just what it goes on to eat, if nothing else changes" (
  holding: Holding,
  upsets: [(Pause, Upset); 12],
) {
  var kitchen = small_kitchen(holding: holding)
  for id in 0..cauldron_count {
    kitchen.start(id, if id < 3 { :tarhana } else { :lentil }, 150)
  }

  wait_until(edit kitchen, at(7, 0))
  kitchen.send(0)
  for (pause, upset) in upsets {
    wait_until(edit kitchen, min(kitchen.now + pause * tick, at(8, 55)))
    match upset {
      :send(id) => kitchen.send(id) catch _ {}
      :hold(minutes) => kitchen.set_holding(minutes)
      :people(site, change) => kitchen.change_headcount(site, change)
      :road(site, ticks) => kitchen.change_road(site, ticks * tick)
    }

    var later = copy kitchen
    wait_until(edit later, at(9, 0))
    expect kitchen.camps.map(camp => camp.need(:breakfast, kitchen.holding).has + camp.fed_and_gone)
      == later.tallies.map(tally => tally.fed)
  }
}
