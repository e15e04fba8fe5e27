import ./clock { at }
import ./fixtures { send, small_kitchen, two_soups, wait_until, with_tarhana_on }
import ./ranges { Crowd, Drive, Pause, ShortPause }
import ./scenarios { school, stadium, village }

test "food goes only to the sites that it would reach within its time" {
  var kitchen = small_kitchen(holding: 60)
  kitchen.start(0, :lentil, 200)
  wait_until(edit kitchen, at(7, 30))
  kitchen.send(0)
  expect kitchen.camps.map(camp => camp.unserved()) == [100, 50, 50, 0, 0]
}

test "a site whose food will spoil on the road is made up from the next batch" {
  var kitchen = small_kitchen(holding: 60)
  kitchen.start(0, :lentil, 250)
  wait_until(edit kitchen, at(6, 30))
  kitchen.start(1, :lentil, 25)
  wait_until(edit kitchen, at(7, 10))
  kitchen.send(0)

  // Tepeköy's 25 portions are good until 07:50, and will now get there at 07:55.
  kitchen.change_road(village, 45)
  wait_until(edit kitchen, at(7, 20))
  kitchen.send(1)
  wait_until(edit kitchen, at(9, 0))
  expect kitchen.tallies.map(tally => tally.fed) == [100, 50, 50, 25, 25]
  expect kitchen.wasted == 25
}

test "a shortage is shared by headcount even if the newer cauldron is tried first" {
  var kitchen = two_soups((0, 150), (1, 100))
  tries: [CauldronId] = [1, 0, 1]
  for id in tries {
    kitchen.send(id) catch _ {}
  }

  expect kitchen.camps.map(camp => camp.unserved()) == [100, 50, 50, 25, 25]
}

test "newer food waits only for older food that can feed someone, and won't keep as far" {
  var kitchen = two_soups((0, 150), (1, 100))
  newer = kitchen.cauldrons[1].ready_food(kitchen.now) else panic("it's ready")
  expect kitchen.send(1) fails Refusal.older_first(0)
  kitchen.set_holding(90)
  expect kitchen.to_send_before(newer) is none
  wait_until(edit kitchen, at(8, 10))
  expect kitchen.send(1) fails Refusal.older_first(0)
  kitchen.advance()
  expect kitchen.send(1) succeeds
}

fn relied_on(kitchen: Kitchen, id: CauldronId) -> List<CauldronId> {
  kitchen.relied_on_by(kitchen.cauldrons[id].ready_food(kitchen.now) else panic("it's ready"))
}

test "everyone eats if the near sites can wait for what's on the burner" {
  var kitchen = with_tarhana_on(250, at(8, 10))
  expect send(edit kitchen, 0) == [33, 17, 100, 50, 50]
  wait_until(edit kitchen, at(8, 40))
  expect send(edit kitchen, 1) == [167, 83, 0, 0, 0]
  wait_until(edit kitchen, at(9, 0))
  expect kitchen.served == 500
}

test "food isn't kept back for the sake of what's on the burner" {
  var kitchen = with_tarhana_on(300, at(8, 10))
  expect send(edit kitchen, 0) == [67, 33, 100, 50, 50] and kitchen.cauldrons[0] == :empty
  wait_until(edit kitchen, at(8, 40))
  expect send(edit kitchen, 1) == [133, 67, 0, 0, 0] and kitchen.cauldrons[1].portions() == 100
}

test "a batch on the burner is allowed for only at the sites that it will reach" {
  var kitchen = with_tarhana_on(250, at(8, 0))
  expect send(edit kitchen, 0) == [88, 44, 45, 23, 50]
}

test "a batch on the burner that will reach just as far isn't allowed for" {
  var kitchen = with_tarhana_on(250, at(7, 50))
  expect relied_on(kitchen, 0).is_empty()
  expect send(edit kitchen, 0) == [100, 50, 50, 25, 25]
}

test "a batch isn't said to be relied on if the shares would be the same without it" {
  var kitchen = with_tarhana_on(250, at(8, 10))
  expect relied_on(kitchen, 0) == [1]

  // The soup that's ready is now enough for everyone.
  kitchen.change_headcount(stadium, -170)
  kitchen.change_headcount(school, -80)
  expect relied_on(kitchen, 0).is_empty()
}

test "the batch with the shortest reach is counted first" {
  // The tarhana in cauldron 2 will reach two sites, and the canned beans in cauldron 1 three.
  var kitchen = small_kitchen()
  kitchen.start(0, :lentil, 100)
  wait_until(edit kitchen, at(8, 10))
  kitchen.start(1, :canned_beans, 100)
  kitchen.start(2, :tarhana, 300)
  expect relied_on(kitchen, 0) == [1, 2]
  expect send(edit kitchen, 0) == [0, 0, 0, 50, 50]
}

test "no food is sent that would arrive just as the sitting closes" {
  var kitchen = small_kitchen(holding: 240)
  kitchen.start(0, :lentil, 150)
  wait_until(edit kitchen, at(8, 40))
  kitchen.send(0)

  // Okul's van gets there at 08:55, and Pazar's would at 09:00.
  expect kitchen.camps.map(camp => camp.unserved()) == [100, 50, 0, 0, 0]
}

test "the order in which cooked food is tried changes no site's total" (
  batches: [(Pause, BatchSize); 3],
  tries: List<CauldronId>,
) {
  var kitchen = small_kitchen(holding: 60)
  for id in 0..3 {
    wait_until(edit kitchen, min(kitchen.now + batches[id].0 * tick, at(6, 45)))
    kitchen.start(id, :lentil, batches[id].1)
  }

  wait_until(edit kitchen, at(7, 35))
  var in_order = copy kitchen
  for id in tries {
    kitchen.send(id) catch _ {}
  }

  for id in 0..3 {
    kitchen.send(id) catch _ {}
    in_order.send(id) catch _ {}
  }

  expect kitchen.camps.map(camp => camp.unserved()) == in_order.camps.map(camp => camp.unserved())
}

type Quick = Recipe where it != :beans

// A batch, and the sites that it would be in time for if it left as soon as it was ready.
data Potful { portions: Int, sites: List<Int> }

// The evenest that anyone could do, in fractions of a portion. The group of sites with the least
// food in reach, by the head, shares all of that food. Then the same goes for those that are left.
fn evenest(headcounts: [Int], batches: [Potful]) -> List<F64> {
  var eaten = List<F64>.filled(5, 0.0), sites: List<Int> = [0, 1, 2, 3, 4], left = copy batches
  while not sites.is_empty() {
    var worst = List<Int>(), least = 2.0
    for bits in 1..(1 << sites.size) {
      group =
        List.filled_by(sites.size, i => i).filter(i => (bits >> i) & 1 == 1).map(i => sites[i])
      food = left.filter(it => it.sites.any(site => group.has(site))).sum(it => it.portions)
      each_gets = min(F64(food) / F64(group.sum(site => headcounts[site])), 1.0)
      if each_gets <= least {
        worst = group
        least = each_gets
      }
    }

    for site in worst { eaten[site] = least * F64(headcounts[site]) }
    sites.retain(site => not worst.has(site))
    left.retain(it => not it.sites.any(site => worst.has(site)))
  }

  eaten
}

test "batches that cook together feed the sites as evenly as their reach allows" (
  sites: [(Crowd, Drive); 5],
  holding: Holding,
  batches: [(ShortPause, Quick, BatchSize)?; 6],
) {
  // The model divides by the headcounts, so no site is empty.
  headcounts = sites.map(it => it.0 + 1)

  // The last batch is lit before the first is ready.
  first_lit = each(at(7, 30), at(7, 45), at(8, 0))
  var kitchen = small_kitchen(holding: holding), cooked = List<Potful>()
  for i, (_, drive) in sites {
    kitchen.change_headcount(i, headcounts[i] - kitchen.camps[i].headcount)
    kitchen.change_road(i, drive * tick)
  }

  wait_until(edit kitchen, first_lit)
  while kitchen.now < at(9, 0) {
    for id in 0..cauldron_count {
      (pause, recipe, portions) = batches[id] else continue
      if kitchen.now == first_lit + pause * tick { kitchen.start(id, recipe, portions) }
      if kitchen.now == first_lit + pause * tick + recipe.cook {
        in_time = kitchen.camps.filter(
          camp => camp.travel <= holding and kitchen.now + camp.travel < at(9, 0)
        )
        cooked.push(Potful { portions, sites: in_time.map(camp => Int(camp.site)) })
        kitchen.send(id) catch _ {}
      }
    }

    kitchen.advance()
  }

  best = evenest(headcounts, cooked)

  // Rounding can give one large site the odd portions of all four others.
  for i, tally in kitchen.tallies { expect (F64(tally.fed) - best[i]).abs() < 4.0 }
  expect (F64(kitchen.served) - best.sum()).abs() < 0.01
}
