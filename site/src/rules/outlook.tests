import ./advice { advise, due_now, follow_advice }
import ./cauldron { BatchSize, CauldronId }
import ./clock { at, tick }
import ./fixtures { BuiltIn, cue, one_site, small_kitchen, two_soups, wait_until, with_sites }
import ./food { Holding }
import ./planner { Plan }
import ./playing { Deeds, fed, kitchens_along, quiet_playthrough, tallies_at }
import ./playthrough { Playthrough }
import ./ranges { Crowd, Drive, Pause, ShortPause }
import ./recipes { Recipe, Supply }
import ./scenarios { valley, village }
import ./sketches { Sketch }

test "each cauldron counts for the first sitting that can use it" {
  var kitchen = small_kitchen()
  kitchen.start(0, :lentil, 250)
  kitchen.start(3, :beans, 100)
  outlook = Outlook(kitchen)
  expect outlook.purposes[0] == :breakfast and outlook.purposes[3] == :dinner
  expect outlook.covers.map(cover => cover.gap()) == [250, 500, 400]
}

test "the forecast shares out the oldest food first" {
  (older, newer): (CauldronId, CauldronId) = each((0, 1), (1, 0))
  cover = Outlook(two_soups((older, 150), (newer, 100))).covers[0]
  expect cover.needs.map(need => need.has) == [100, 50, 50, 25, 25]
}

test "the forecast doesn't count food that will spoil on the road" {
  var kitchen = small_kitchen(holding: 60)
  kitchen.start(0, :lentil, 250)
  wait_until(edit kitchen, at(6, 50))
  kitchen.send(0)
  kitchen.change_road(village, 65)
  expect Outlook(kitchen).covers[0].needs.map(need => need.has) == [100, 50, 50, 25, 0]
}

fn forecast(kitchen: Kitchen) -> List<Int> {
  Plan(kitchen, []).covers[0].needs.map(need => Int(need.has))
}

// Who eats at this sitting if there's no news, just the batches that are now advised are cooked,
// and each is sent when it's due. Sending comes before cooking, as it does in the advice.
fn fed_as_planned(kitchen: Kitchen) -> List<Int> {
  sitting = current_sitting(kitchen.now) else panic("the day is over")
  var playthrough = quiet_playthrough(kitchen)
  to_cook = advise(playthrough).filter(it => it.job is :start(_) | :light(_))
  for now in kitchen.now..sitting.closes by tick {
    for advice in due_now(playthrough).filter(it => it.job == :send) {
      playthrough.play(advice.move())
    }

    for advice in to_cook.filter(it => it.at == now) { playthrough.play(advice.move()) }
    playthrough.advance_to(now + tick)
  }

  // A tally also counts those who have eaten and left, and the forecast is of those still there.
  tallies_at(playthrough, sitting).map(it => it.fed - kitchen.camps[it.site].fed_and_gone)
}

test "the forecast allows for a proposal that will be ready before what's already cooking" {
  // This soup is ready at 08:40, in time for only the nearest two sites.
  var kitchen = small_kitchen()
  wait_until(edit kitchen, at(7, 50))
  kitchen.start(0, :lentil, 250)
  expect forecast(kitchen) == fed_as_planned(kitchen)
}

test "the forecast leaves out people who have eaten and left" {
  var script = one_site(100, 10, [(:lentils, 50)])
  script.events.push(cue(at(8, 0), :headcount(0, -30)))
  var playthrough = Playthrough(:written(script), 120)
  follow_advice(edit playthrough, at(8, 0))
  expect forecast(playthrough.kitchen) == [70] and fed_as_planned(playthrough.kitchen) == [70]
}

test "each site eats just what's forecast, if the plan is followed" (
  built_in: BuiltIn,
  deeds: Deeds,
) {
  set_time_limit(10m)
  for kitchen in kitchens_along(built_in.scenario(), deeds) {
    expect forecast(kitchen) == fed_as_planned(kitchen)
  }
}

test "each site of a written drill eats just what's forecast" (sketch: Sketch, deeds: Deeds) {
  set_time_limit(10m)
  if kitchens_along(:written(sketch.drill()), deeds).last() is some(kitchen) {
    expect forecast(kitchen) == fed_as_planned(kitchen)
  }
}

type HalfBatch = Int where 1 <= it <= 150

test "each site eats just what's forecast, after two batches are poured together" (
  batches: [(ShortPause, HalfBatch); 4],
  later: ShortPause,
) {
  set_time_limit(10m)
  var kitchen = small_kitchen(holding: 90)
  for id in 0..4 {
    wait_until(edit kitchen, kitchen.now + batches[id].0 * tick)
    kitchen.start(id, :tarhana, batches[id].1)
  }

  // The first two are then cooked and still good, and the others may be on the burner.
  while kitchen.cauldrons[1].ready_food(kitchen.now) is none { kitchen.advance() }
  wait_until(edit kitchen, kitchen.now + 3 * later * tick)
  (from, into): (CauldronId, CauldronId) = each((0, 1), (1, 0))
  kitchen.pour(from, into)
  expect forecast(kitchen) == fed_as_planned(kitchen)
}

// With an hour's holding time, most longer drives would be beyond the reach of every batch.
type ShortDrive = Int where 1 <= it <= 8
type Rush = [(ShortPause, Recipe, BatchSize, Bool); 6]

// The kitchens of a lunch that's cooked late, so that one batch won't get as far as the next. Some
// food is left waiting, and some beans unlit.
fn kitchens_in_a_rush(sites: [(Crowd, ShortDrive); 5], rush: Rush) -> List<Kitchen> {
  stock = small_kitchen(scarce: [(:water, 2_000_000)]).stock
  var kitchen = Kitchen(at(1, 0), 60, stock, valley([0, 0, 0, 0, 0]))
  for i, (crowd, drive) in sites {
    kitchen.change_headcount(i, crowd)
    kitchen.change_road(i, drive * tick)
  }

  for id in 0..cauldron_count {
    if rush[id].1 == :beans { kitchen.start(id, :beans, rush[id].2) }
  }

  var kitchens = List<Kitchen>()
  wait_until(edit kitchen, at(11, 50))
  for id in 0..cauldron_count {
    (pause, recipe, portions, is_prompt) = rush[id]
    wait_until(edit kitchen, kitchen.now + (pause + 1) * tick)
    if kitchen.now >= at(14, 0) { break }
    kitchens.push(kitchen)
    if recipe == :beans { kitchen.light(id) } else { kitchen.start(id, recipe, portions) }
    kitchens.push(kitchen)
    if is_prompt { send_all_due(edit kitchen) }
  }

  kitchens
}

fn send_all_due(edit kitchen: Kitchen) {
  for advice in due_now(quiet_playthrough(kitchen)).filter(it => it.job == :send) {
    kitchen.send(advice.cauldron)
  }
}

test "each site eats just what's forecast, even in a rush" (
  sites: [(Crowd, ShortDrive); 5],
  rush: Rush,
) {
  set_time_limit(10m)
  for kitchen in kitchens_in_a_rush(sites, rush) {
    expect forecast(kitchen) == fed_as_planned(kitchen)
  }
}

test "each proposed portion feeds one more person, even in a rush" (
  sites: [(Crowd, ShortDrive); 5],
  rush: Rush,
) {
  set_time_limit(10m)
  for kitchen in kitchens_in_a_rush(sites, rush) {
    plan = Plan(kitchen, [])
    expect Outlook(kitchen).covers[0].gap() - plan.covers[0].gap()
      == plan.proposals.filter(it => it.sitting == :lunch).sum(it => it.portions)
  }
}

test "a batch that's only being considered isn't taken for one that's on the burner" {
  rush: Rush = [
    (3, :canned_beans, 20, false), (3, :beans, 1, false), (0, :canned_beans, 2, false),
    (4, :tarhana, 1, false), (0, :tarhana, 1, false), (0, :bulgur, 1, false),
  ]
  for kitchen in kitchens_in_a_rush([(1, 1), (1, 1), (1, 1), (44, 2), (26, 6)], rush) {
    expect forecast(kitchen) == fed_as_planned(kitchen)
  }
}

// How many eat at each sitting, if what's under way is lit and sent as advised, and nothing else is
// cooked.
fn fed_without_more(kitchen: Kitchen) -> List<Int> {
  var playthrough = quiet_playthrough(kitchen)
  while not playthrough.is_over() {
    if playthrough.kitchen.cauldrons.any(it => it != :empty) {
      for advice in due_now(playthrough).filter(it => it.job is :send | :light(_)) {
        playthrough.play(advice.move())
      }
    }

    playthrough.advance_to(playthrough.kitchen.now + tick)
  }

  fed(playthrough)
}

table Start     | time: Minute {
  dawn          | at(6, 0)
  in_breakfast  | at(7, 45)
  before_lunch  | at(9, 30)
  in_lunch      | at(12, 15)
  before_dinner | at(16, 30)
}

test "a batch's number for each sitting is how many more then eat at it" (
  sites: [(Crowd, Drive)?; 3],
  holding: Holding,
  beans: BatchSize,
  batches: [(Pause, Recipe, BatchSize); 4],
  start: Start,
) {
  set_time_limit(10m)
  others = sites.filter_map(it => it).map(((people, drive)) => (people / 2, drive * tick))
  script = with_sites([(100, 10)] + others, Supply.all.map(it => (it, 2000)), beans: beans)
  var playthrough = Playthrough(:written(script), holding)
  playthrough.advance_to(start.time)
  for id, (pause, recipe, portions) in batches {
    playthrough.advance_to(playthrough.kitchen.now + pause * tick)
    before = copy playthrough.kitchen
    playthrough.play(:start(id, recipe, portions))
    (without, with_it) = (fed_without_more(before), fed_without_more(playthrough.kitchen))
    gains = gains_from(id, before, playthrough.kitchen)
    expect Sitting.all.map(sitting => gains.filter(it => it.sitting == sitting).sum(it => it.more))
      == List.filled_by(3, i => with_it[i] - without[i])
  }
}
