import ./choosing { Objection }
import ./clock { at, day_starts, tick }
import ./fixtures { one_site, small_kitchen, wait_until, with_tarhana_on }
import ./playthrough { Playthrough }
import ./sketches { When }

fn batches(plan: Plan) -> Text {
  plan.proposals.map(it => "{it.portions} {it.recipe.name}").join(", ")
}

fn first_objection(plan: Plan) -> Objection? { plan.proposals[0].substitution?.objection }

test "with plenty, it follows the menu and soaks beans for dinner" {
  plan = Plan(small_kitchen(), [])
  expect batches(plan) == "250 lentil, 250 lentil, 166 beans"
  expect plan.proposals.map(it => it.sitting) == [Sitting.breakfast, :breakfast, :dinner]
  expect plan.proposals.all(it => it.substitution is none and it.start_at == at(6, 0))
}

test "a short holding time puts off the cooking" {
  var kitchen = small_kitchen(holding: 60)
  wait_until(edit kitchen, at(9, 0))
  expect Plan(kitchen, []).proposals[0].start_at == at(11, 0)
  kitchen.set_holding(120)
  expect Plan(kitchen, []).proposals[0].start_at == at(10, 45)
}

test "a holding time that ends between ticks still gives a time that the clock stops at" {
  var kitchen = small_kitchen(holding: 61)
  wait_until(edit kitchen, at(9, 0))
  expect Plan(kitchen, []).proposals[0].start_at == at(11, 0)
}

test "tarhana stands in once the lentils are spoken for" {
  plan = Plan(small_kitchen(scarce: [(:lentils, 12_500), (:dry_beans, 0)]), [])
  expect batches(plan) == "250 lentil, 250 tarhana"
  expect plan.proposals[1].substitution?.objection == :short_of(:lentils)
}

test "canned beans stand in when none have been soaked" {
  var kitchen = small_kitchen()
  wait_until(edit kitchen, at(9, 0))
  plan = Plan(kitchen, [])
  expect batches(plan) == "250 rice, 250 canned_beans"
  expect plan.proposals[1].substitution?.objection == :not_soaked
}

test "a quicker recipe stands in when the usual one would miss the farthest site" {
  var kitchen = small_kitchen(scarce: [(:dry_beans, 0)])
  wait_until(edit kitchen, at(7, 30))
  expect batches(Plan(kitchen, [])) == "250 lentil, 250 lentil"
  kitchen.advance()
  expect batches(Plan(kitchen, [])) == "250 tarhana, 250 tarhana"
  expect first_objection(Plan(kitchen, [])) == :too_slow
}

test "water is saved for lunch only if the tanker would come too late for it" {
  kitchen = small_kitchen(scarce: [(:water, 250_000), (:canned_beans, 0)])
  tanker = Delivery { id: 0, supply: :water, amount: 900_000, promised: at(10, 0), due: at(10, 0) }
  expect batches(Plan(kitchen, [tanker])) == "250 lentil, 250 lentil"

  plan = Plan(kitchen, [Delivery { ..tanker, due: at(15, 0) }])
  expect batches(plan) == "250 tarhana, 250 tarhana"
  expect first_objection(plan) == :must_save(:water)
}

test "nothing is proposed from water that's still on the road" {
  tanker = Delivery { id: 0, supply: :water, amount: 900_000, promised: at(6, 5), due: at(6, 5) }
  expect Plan(small_kitchen(scarce: [(:water, 99)]), [tanker]).proposals.is_empty()
}

test "the plan feeds as many at the next sitting as the stock allows" (amounts: [u16; 9]) {
  kitchen = small_kitchen(scarce: Supply.all.map(it => (it, Size(amounts[Int(it)]))))
  plan = Plan(kitchen, [])
  expect 500 - plan.covers[0].gap() == min(500, kitchen.stock.capacity_without_dry_beans().portions)
}

test "the last of a supply isn't split between two cauldrons" {
  plan = Plan(small_kitchen(scarce: [(:lentils, 13_000), (:dry_beans, 0)]), [])
  expect batches(plan) == "260 lentil, 240 tarhana"
}

test "nothing more is proposed if what's on the burner makes up the near sites" {
  var kitchen = with_tarhana_on(250, at(8, 10))
  expect Plan(kitchen, []).proposals.all(it => it.sitting != :breakfast)
  kitchen.send(0)
  expect Plan(kitchen, []).proposals.all(it => it.sitting != :breakfast)
}

test "a batch for the near sites is sized for all that it frees for the far ones" {
  // The lentil soup is ready at 08:15 for all five sites, and tarhana would be in time for two.
  var kitchen = small_kitchen(scarce: [(:canned_beans, 0), (:dry_beans, 0)])
  wait_until(edit kitchen, at(7, 25))
  kitchen.start(0, :lentil, 250)
  wait_until(edit kitchen, at(8, 10))
  plan = Plan(kitchen, [])
  expect batches(plan) == "250 tarhana" and plan.covers[0].gap() == 0
}

test "food that's due to be sent doesn't allow for a proposal" {
  var kitchen = small_kitchen(scarce: [(:canned_beans, 0), (:dry_beans, 0)])
  kitchen.start(0, :lentil, 250)
  wait_until(edit kitchen, at(8, 10))
  plan = Plan(kitchen, [])
  expect batches(plan) == "150 tarhana"
  expect plan.covers[0].needs.map(need => need.has) == [200, 100, 50, 25, 25]
}

type Kilos = Int where 0 <= it <= 2

test "there's nothing left to cook just when the stores have no ingredient" (
  kilos: [Kilos; 6],
  has_water: Bool,
  when: When,
) {
  stores = List.filled_by(6, i => (Recipe.all[i].staple, Int(kilos[i])))
  script = one_site(400, 80, stores + [(Supply.water, if has_water { 1000 } else { 0 })])
  var playthrough = Playthrough(:written(script), 120)
  playthrough.advance_to(day_starts + when * tick)
  expect (Plan(playthrough.kitchen, []).why_idle() == :nothing_left) == kilos.all(it => it == 0)
}
