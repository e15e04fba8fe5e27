import ./clock { at }
import ./fixtures { small_kitchen, two_soups, wait_until, with_tarhana_on }
import ./ranges { Crowd, Drive, Pause, ShortPause }
import ./scenarios { school, stadium, village }

test "a short batch is cooked, shared by headcount, and served when the sitting opens" {
  var kitchen = small_kitchen()
  kitchen.start(0, :lentil, 250)
  expect kitchen.stock.of(:water) == 875_000
  expect kitchen.start(0, :rice, 1) fails Refusal.in_use
  wait_until(edit kitchen, at(6, 45))
  expect kitchen.send(0) fails Refusal.not_ready
  kitchen.advance()
  kitchen.send(0)
  expect kitchen.camps.map(camp => camp.unserved()) == [100, 50, 50, 25, 25]
  wait_until(edit kitchen, at(7, 25))
  expect kitchen.served == 0
  kitchen.advance()
  expect kitchen.served == 250
  wait_until(edit kitchen, at(9, 0))
  expect kitchen.tallies.map(tally => tally.missed) == [100, 50, 50, 25, 25]
}

test "food goes only to the sites that it would reach within its time" {
  var kitchen = small_kitchen(holding: 60)
  kitchen.start(0, :lentil, 200)
  wait_until(edit kitchen, at(7, 30))
  kitchen.send(0)
  expect kitchen.camps.map(camp => camp.unserved()) == [100, 50, 50, 0, 0]
}

test "food that wouldn't last until the sitting isn't sent, and is thrown out" {
  var kitchen = small_kitchen(holding: 60)
  kitchen.start(0, :canned_beans, 200)
  wait_until(edit kitchen, at(6, 25))
  expect kitchen.send(0) fails Refusal.nobody_to_feed
  wait_until(edit kitchen, at(7, 30))
  expect kitchen.wasted == 200 and kitchen.cauldrons[0] == :empty
}

test "food that spoils in a van that's held up is never served" {
  var kitchen = small_kitchen(holding: 60)
  kitchen.start(0, :lentil, 250)
  wait_until(edit kitchen, at(6, 50))
  kitchen.send(0)
  kitchen.change_road(village, 65)
  wait_until(edit kitchen, at(9, 0))
  expect kitchen.served == 225 and kitchen.wasted == 25
}

test "a site whose food will spoil on the road is made up from the next batch" {
  var kitchen = small_kitchen(holding: 60)
  kitchen.start(0, :lentil, 250)
  wait_until(edit kitchen, at(6, 30))
  kitchen.start(1, :lentil, 25)
  wait_until(edit kitchen, at(7, 10))
  kitchen.send(0)

  // Tepeköy's 25 portions are good until 07:50, and will now get there at 07:55.
  kitchen.change_road(village, 45)
  wait_until(edit kitchen, at(7, 20))
  kitchen.send(1)
  wait_until(edit kitchen, at(9, 0))
  expect kitchen.tallies.map(tally => tally.fed) == [100, 50, 50, 25, 25]
  expect kitchen.wasted == 25
}

test "a shortage is shared by headcount even if the newer cauldron is tried first" {
  var kitchen = two_soups((0, 150), (1, 100))
  tries: [CauldronId] = [1, 0, 1]
  for id in tries {
    kitchen.send(id) catch _ {}
  }

  expect kitchen.camps.map(camp => camp.unserved()) == [100, 50, 50, 25, 25]
}

test "newer food waits only for older food that can feed someone, and won't keep as far" {
  var kitchen = two_soups((0, 150), (1, 100))
  newer = kitchen.cauldrons[1].ready_food(kitchen.now) else panic("it's ready")
  expect kitchen.send(1) fails Refusal.older_first(0)
  kitchen.set_holding(90)
  expect kitchen.to_send_before(newer) is none
  wait_until(edit kitchen, at(8, 10))
  expect kitchen.send(1) fails Refusal.older_first(0)
  kitchen.advance()
  expect kitchen.send(1) succeeds
}

// Returns what left for each site.
fn send(edit kitchen: Kitchen, id: CauldronId) -> List<Int> {
  before = kitchen.camps.map(camp => camp.unserved())
  kitchen.send(id)
  List.filled_by(before.size, i => kitchen.camps[i].unserved() - before[i])
}

fn relied_on(kitchen: Kitchen, id: CauldronId) -> List<CauldronId> {
  kitchen.relied_on_by(kitchen.cauldrons[id].ready_food(kitchen.now) else panic("it's ready"))
}

test "everyone eats if the near sites can wait for what's on the burner" {
  var kitchen = with_tarhana_on(250, at(8, 10))
  expect send(edit kitchen, 0) == [33, 17, 100, 50, 50]
  wait_until(edit kitchen, at(8, 40))
  expect send(edit kitchen, 1) == [167, 83, 0, 0, 0]
  wait_until(edit kitchen, at(9, 0))
  expect kitchen.served == 500
}

test "food isn't kept back for the sake of what's on the burner" {
  var kitchen = with_tarhana_on(300, at(8, 10))
  expect send(edit kitchen, 0) == [67, 33, 100, 50, 50] and kitchen.cauldrons[0] == :empty
  wait_until(edit kitchen, at(8, 40))
  expect send(edit kitchen, 1) == [133, 67, 0, 0, 0] and kitchen.cauldrons[1].portions() == 100
}

test "a batch on the burner is allowed for only at the sites that it will reach" {
  var kitchen = with_tarhana_on(250, at(8, 0))
  expect send(edit kitchen, 0) == [88, 44, 45, 23, 50]
}

test "a batch on the burner that will reach just as far isn't allowed for" {
  var kitchen = with_tarhana_on(250, at(7, 50))
  expect relied_on(kitchen, 0).is_empty()
  expect send(edit kitchen, 0) == [100, 50, 50, 25, 25]
}

test "a batch isn't said to be relied on if the shares would be the same without it" {
  var kitchen = with_tarhana_on(250, at(8, 10))
  expect relied_on(kitchen, 0) == [1]

  // The soup that's ready is now enough for everyone.
  kitchen.change_headcount(stadium, -170)
  kitchen.change_headcount(school, -80)
  expect relied_on(kitchen, 0).is_empty()
}

test "the batch with the shortest reach is counted first" {
  // The tarhana in cauldron 2 will reach two sites, and the canned beans in cauldron 1 three.
  var kitchen = small_kitchen()
  kitchen.start(0, :lentil, 100)
  wait_until(edit kitchen, at(8, 10))
  kitchen.start(1, :canned_beans, 100)
  kitchen.start(2, :tarhana, 300)
  expect relied_on(kitchen, 0) == [1, 2]
  expect send(edit kitchen, 0) == [0, 0, 0, 50, 50]
}

test "no food is sent that would arrive just as the sitting closes" {
  var kitchen = small_kitchen(holding: 240)
  kitchen.start(0, :lentil, 150)
  wait_until(edit kitchen, at(8, 40))
  kitchen.send(0)

  // Okul's van gets there at 08:55, and Pazar's would at 09:00.
  expect kitchen.camps.map(camp => camp.unserved()) == [100, 50, 0, 0, 0]
}

test "newcomers eat a site's spare food at once, since it's counted as theirs" {
  // They come at the soup's last minute, or at the sitting's last tick.
  (holding, time): (Holding, Minute) = each((60, at(7, 50)), (240, at(8, 55)))
  var kitchen = small_kitchen(holding: holding)
  for id in 0..2 { kitchen.start(id, :lentil, 250) }
  wait_until(edit kitchen, at(6, 50))
  for id in 0..2 { kitchen.send(id) }
  kitchen.change_headcount(school, -30)
  wait_until(edit kitchen, time)
  kitchen.change_headcount(school, 30)
  expect kitchen.camps[1].need(:breakfast, holding).has == 100
  wait_until(edit kitchen, at(9, 0))
  expect kitchen.tallies[1].fed == 100 and kitchen.wasted == 0
}

test "beans can't be lit until they've soaked for eight hours" {
  var kitchen = small_kitchen()
  kitchen.start(0, :beans, 100)
  wait_until(edit kitchen, at(13, 55))
  expect kitchen.light(0) fails Refusal.not_soaked
  kitchen.advance()
  kitchen.light(0)
  expect kitchen.cauldrons[0]
    == :filled(Food { recipe: :beans, portions: 100, ready_at: at(15, 30) })
}

test "beans can be thrown out until they're lit, and give back just their gas and oil" {
  var kitchen = small_kitchen()
  kitchen.start(0, :beans, 100)
  wait_until(edit kitchen, each(at(6, 0), at(10, 0), at(14, 0), at(17, 0)))
  kitchen.throw_out(0)
  expect kitchen.cauldrons[0] == :empty and kitchen.wasted == 100
  expect Supply.all.map(it => 1_000_000 - kitchen.stock.of(it))
    == [70_000, 0, 0, 0, 0, 8000, 0, 0, 0]
  expect kitchen.throw_out(0) fails Refusal.not_ready
}

test "beans that have been lit can't be thrown out until they're cooked, and give nothing back" {
  var kitchen = small_kitchen()
  kitchen.start(0, :beans, 100)
  wait_until(edit kitchen, at(14, 0))
  kitchen.light(0)
  expect kitchen.throw_out(0) fails Refusal.not_ready
  wait_until(edit kitchen, at(15, 30))
  kitchen.throw_out(0)
  expect kitchen.stock.of(:gas) == 998_500 and kitchen.stock.of(:oil) == 999_000
}

test "pouring empties one cauldron into another, and changes nothing else" {
  var kitchen = small_kitchen()
  for id in 0..3 { kitchen.start(id, :lentil, [100, 150, 50][id]) }
  wait_until(edit kitchen, at(6, 50))
  var expected = copy kitchen
  expected.cauldrons[0] = :empty
  expected.cauldrons[1] = :filled(Food { recipe: :lentil, portions: 250, ready_at: at(6, 50) })
  kitchen.pour(0, 1)
  expect kitchen == expected
}

// Every pour that the kitchen accepts, as (from, into).
fn pours(kitchen: Kitchen) -> List<(Int, Int)> {
  var accepted = List<(Int, Int)>()
  for from in 0..cauldron_count {
    for into in 0..cauldron_count {
      var trial = copy kitchen
      trial.pour(from, into) catch _ { continue }
      accepted.push((from, into))
    }
  }

  accepted
}

test "food is poured only into another cauldron of the same dish, with room for all of it" {
  var kitchen = small_kitchen()
  for id in 0..3 { kitchen.start(id, :lentil, [150, 150, 151][id]) }
  kitchen.start(3, :bulgur, 10)
  kitchen.start(4, :tarhana, 10)
  wait_until(edit kitchen, at(6, 50))
  expect pours(kitchen) == [(0, 1), (1, 0)]
}

test "beans are poured, or poured into, only once they're cooked, and never with canned ones" {
  var kitchen = small_kitchen()
  for id in 0..3 { kitchen.start(id, :beans, 50) }
  wait_until(edit kitchen, at(14, 0))
  kitchen.light(0)
  kitchen.advance()
  kitchen.light(1)
  kitchen.start(3, :canned_beans, 50)
  wait_until(edit kitchen, at(15, 30))
  expect pours(kitchen).is_empty()
  kitchen.advance()
  expect pours(kitchen) == [(0, 1), (1, 0)]
}

test "two batches that are poured together keep only as long as the older, either way round" {
  (from, into): (CauldronId, CauldronId) = each((0, 1), (1, 0))
  var kitchen = two_soups((0, 150), (1, 50))
  kitchen.pour(from, into)
  var unsent = copy kitchen

  // By itself, the newer soup would have kept as far as all five sites, and until 08:30.
  expect send(edit kitchen, into) == [100, 50, 50, 0, 0]
  wait_until(edit unsent, at(7, 50))
  expect unsent.wasted == 0
  unsent.advance()
  expect unsent.wasted == 200
}

type Ticks = Int where 1 <= it <= 16

type Step =
  | start(CauldronId, Recipe, BatchSize)
  | light(CauldronId)
  | send_all
  | pour_all(into: CauldronId)
  | throw_out(CauldronId)
  | hold(Holding)
  | people(SiteId, i8)
  | road(SiteId, u8)

fn try_step(edit kitchen: Kitchen, step: Step) {
  match step {
    :start(id, recipe, portions) => kitchen.start(id, recipe, portions)
    :light(id) => kitchen.light(id)
    :send_all => for id in 0..cauldron_count {
      kitchen.send(id) catch _ {}
    }
    :pour_all(into) => for from in 0..cauldron_count {
      kitchen.pour(from, into) catch _ {}
    }
    :throw_out(id) => kitchen.throw_out(id)
    :hold(holding) => kitchen.set_holding(holding)
    :people(site, change) => kitchen.change_headcount(site, change)
    :road(site, travel) => kitchen.change_road(site, travel)
  }
}

test "every portion is in a cauldron, out for serving, served or thrown out" (
  steps: List<(Step, Ticks)>,
) {
  var kitchen = small_kitchen(scarce: [(:water, 400_000)], holding: 90)
  kitchen.start(0, :tarhana, 300)
  for (step, ticks) in steps {
    try_step(edit kitchen, step) catch _ {}
    for _ in 0..ticks { kitchen.advance() }
    held = kitchen.cauldrons.sum(it => it.portions()) + kitchen.camps.sum(it => it.unserved())
    expect kitchen.started == held + kitchen.served + kitchen.wasted
  }
}

// What can change while food is on its way. In a drill, a drive is a whole number of ticks.
type Upset = send(CauldronId) | hold(Holding) | people(SiteId, i8) | road(SiteId, Drive)

test "a site is counted as having just what it goes on to eat, if nothing else changes" (
  holding: Holding,
  upsets: [(Pause, Upset); 12],
) {
  var kitchen = small_kitchen(holding: holding)
  for id in 0..cauldron_count {
    kitchen.start(id, if id < 3 { :tarhana } else { :lentil }, 150)
  }

  wait_until(edit kitchen, at(7, 0))
  kitchen.send(0)
  for (pause, upset) in upsets {
    wait_until(edit kitchen, min(kitchen.now + pause * tick, at(8, 55)))
    match upset {
      :send(id) => kitchen.send(id) catch _ {}
      :hold(minutes) => kitchen.set_holding(minutes)
      :people(site, change) => kitchen.change_headcount(site, change)
      :road(site, ticks) => kitchen.change_road(site, ticks * tick)
    }

    var later = copy kitchen
    wait_until(edit later, at(9, 0))
    expect kitchen.camps.map(camp => camp.need(:breakfast, kitchen.holding).has + camp.fed_and_gone)
      == later.tallies.map(tally => tally.fed)
  }
}

test "the order in which cooked food is tried changes no site's total" (
  batches: [(Pause, BatchSize); 3],
  tries: List<CauldronId>,
) {
  var kitchen = small_kitchen(holding: 60)
  for id in 0..3 {
    wait_until(edit kitchen, min(kitchen.now + batches[id].0 * tick, at(6, 45)))
    kitchen.start(id, :lentil, batches[id].1)
  }

  wait_until(edit kitchen, at(7, 35))
  var in_order = copy kitchen
  for id in tries {
    kitchen.send(id) catch _ {}
  }

  for id in 0..3 {
    kitchen.send(id) catch _ {}
    in_order.send(id) catch _ {}
  }

  expect kitchen.camps.map(camp => camp.unserved()) == in_order.camps.map(camp => camp.unserved())
}

type Quick = Recipe where it != :beans

// A batch, and the sites that it would be in time for if it left as soon as it was ready.
data Potful { portions: Int, sites: List<Int> }

// The evenest that anyone could do, in fractions of a portion. The group of sites with the least
// food in reach, by the head, shares all of that food. Then the same goes for those that are left.
fn evenest(headcounts: [Int], batches: [Potful]) -> List<F64> {
  var eaten = List<F64>.filled(5, 0.0), sites: List<Int> = [0, 1, 2, 3, 4], left = copy batches
  while not sites.is_empty() {
    var worst = List<Int>(), least = 2.0
    for bits in 1..(1 << sites.size) {
      group =
        List.filled_by(sites.size, i => i).filter(i => (bits >> i) & 1 == 1).map(i => sites[i])
      food = left.filter(it => it.sites.any(site => group.has(site))).sum(it => it.portions)
      each_gets = min(F64(food) / F64(group.sum(site => headcounts[site])), 1.0)
      if each_gets <= least {
        worst = group
        least = each_gets
      }
    }

    for site in worst { eaten[site] = least * F64(headcounts[site]) }
    sites.retain(site => not worst.has(site))
    left.retain(it => not it.sites.any(site => worst.has(site)))
  }

  eaten
}

test "batches that cook together feed the sites as evenly as their reach allows" (
  sites: [(Crowd, Drive); 5],
  holding: Holding,
  batches: [(ShortPause, Quick, BatchSize)?; 6],
) {
  // The model divides by the headcounts, so no site is empty.
  headcounts = sites.map(it => it.0 + 1)

  // The last batch is lit before the first is ready.
  first_lit = each(at(7, 30), at(7, 45), at(8, 0))
  var kitchen = small_kitchen(holding: holding), cooked = List<Potful>()
  for i, (_, drive) in sites {
    kitchen.change_headcount(i, headcounts[i] - kitchen.camps[i].headcount)
    kitchen.change_road(i, drive * tick)
  }

  wait_until(edit kitchen, first_lit)
  while kitchen.now < at(9, 0) {
    for id in 0..cauldron_count {
      (pause, recipe, portions) = batches[id] else continue
      if kitchen.now == first_lit + pause * tick { kitchen.start(id, recipe, portions) }
      if kitchen.now == first_lit + pause * tick + recipe.cook {
        in_time = kitchen.camps.filter(
          camp => camp.travel <= holding and kitchen.now + camp.travel < at(9, 0)
        )
        cooked.push(Potful { portions, sites: in_time.map(camp => Int(camp.site)) })
        kitchen.send(id) catch _ {}
      }
    }

    kitchen.advance()
  }

  best = evenest(headcounts, cooked)

  // Rounding can give one large site the odd portions of all four others.
  for i, tally in kitchen.tallies { expect (F64(tally.fed) - best[i]).abs() < 4.0 }
  expect (F64(kitchen.served) - best.sum()).abs() < 0.01
}
