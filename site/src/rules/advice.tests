import ./cauldron { BatchSize }
import ./clock { at, current_sitting }
import ./fixtures { BuiltIn, cue, hatay, one_site, small_kitchen, two_soups, wait_until }
import ./food { Holding }
import ./playing { Deeds, advised_day, fed, kitchens_along, missed, quiet_playthrough, tallies_at }
import ./ranges { Crowd, ShortPause }
import ./recipes { Recipe, Supply }
import ./scenarios { valley }
import ./script { Script }
import ./sketches { Sketch, When }

// Of 1,010 liters, breakfast takes 473 and two batches of beans 420. The other 117 make 200
// portions of canned beans and 485 of bulgur, so with 300 of bean stew there's lunch for 985 out of
// 1,081.
test "trusting the late tanker leaves lunch short, and every site bears its part" {
  playthrough = advised_day(:late_tanker, 120)
  expect missed(playthrough) == [0, 96, 0]
  for tally in tallies_at(playthrough, :lunch) {
    expect (tally.fed * 1081 - 985 * (tally.fed + tally.missed)).abs() < 1081
  }
}

test "six cauldrons are used twice over when the crowd outgrows them" {
  // Only Tepeköy misses its lunch, since the landslide puts it beyond the holding time.
  expect missed(advised_day(:aftershock, 120)) == [0, 128, 0]
}

test "following every proposal, the gas leak costs no meal" {
  expect missed(advised_day(:gas_leak, 120)) == [0, 0, 0]
}

test "the kitchen never refuses what's advised" (built_in: BuiltIn, holding: Holding) {
  set_time_limit(10m)
  expect advised_day(built_in.scenario(), holding).kitchen.served > 2000
}

test "leftovers are thrown out only to feed more people" {
  var playthrough = Playthrough(:aftershock, 60)
  playthrough.play(:start(0, :canned_beans, 10))
  playthrough.advance_to(at(6, 25))

  // These beans won't last until breakfast, but four cauldrons are enough for it.
  expect advise(playthrough).all(it => it.job != :throw_out)
  playthrough.play(:start(1, :beans, 10))
  expect advise(playthrough).filter(it => it.job == :throw_out).map(it => it.cauldron) == [0]
}

test "good food isn't thrown out for a cauldron that sending will free anyway" {
  var kitchen = small_kitchen(holding: 60)
  for id in 0..cauldron_count { kitchen.start(id, :lentil, 100) }
  wait_until(edit kitchen, at(7, 30))

  // Four cauldrons feed the three sites in reach, and the other two sites need just one batch.
  expect due_now(quiet_playthrough(kitchen)).map(it => it.job) == [Job.send, :send, :send, :send]
}

test "the clock stops for news and for new jobs, but not again for one that's ignored" {
  var playthrough = Playthrough(:late_tanker, 120)
  playthrough.play(:start(0, :tarhana, 100))
  expect next_stop(playthrough) == at(6, 30)
  playthrough.advance_to(at(6, 30))
  expect next_stop(playthrough) == at(6, 35)
}

test "the oldest food goes first, so that newer food can make up the far sites" {
  (older, newer): (CauldronId, CauldronId) = each((0, 1), (1, 0))
  var playthrough = quiet_playthrough(two_soups((older, 150), (newer, 100)))
  sends = due_now(playthrough).filter(it => it.job == :send)
  expect sends.map(it => it.cauldron) == [older, newer]
  for advice in sends { playthrough.play(advice.move()) }
  expect playthrough.kitchen.camps.map(camp => camp.unserved()) == [100, 50, 50, 25, 25]
}

fn forecast(kitchen: Kitchen) -> List<Int> {
  Plan(kitchen, []).covers[0].needs.map(need => Int(need.has))
}

// Who eats at this sitting if there's no news, just the batches that are now advised are cooked,
// and each is sent when it's due. Sending comes before cooking, as it does in the advice.
fn fed_as_planned(kitchen: Kitchen) -> List<Int> {
  sitting = current_sitting(kitchen.now) else panic("the day is over")
  var playthrough = quiet_playthrough(kitchen)
  to_cook = advise(playthrough).filter(it => it.job is :start(_) | :light(_))
  for now in kitchen.now..sitting.closes by tick {
    for advice in due_now(playthrough).filter(it => it.job == :send) {
      playthrough.play(advice.move())
    }

    for advice in to_cook.filter(it => it.at == now) { playthrough.play(advice.move()) }
    playthrough.advance_to(now + tick)
  }

  // A tally also counts those who have eaten and left, and the forecast is of those still there.
  tallies_at(playthrough, sitting).map(it => it.fed - kitchen.camps[it.site].fed_and_gone)
}

test "the forecast allows for a proposal that will be ready before what's already cooking" {
  // This soup is ready at 08:40, in time for only the nearest two sites.
  var kitchen = small_kitchen()
  wait_until(edit kitchen, at(7, 50))
  kitchen.start(0, :lentil, 250)
  expect forecast(kitchen) == fed_as_planned(kitchen)
}

test "the forecast leaves out people who have eaten and left" {
  var script = one_site(100, 10, [(:lentils, 50)])
  script.events.push(cue(at(8, 0), :headcount(0, -30)))
  var playthrough = Playthrough(:written(script), 120)
  follow_advice(edit playthrough, at(8, 0))
  expect forecast(playthrough.kitchen) == [70] and fed_as_planned(playthrough.kitchen) == [70]
}

test "each site eats just what's forecast, if the plan is followed" (
  built_in: BuiltIn,
  deeds: Deeds,
) {
  set_time_limit(10m)
  for kitchen in kitchens_along(built_in.scenario(), deeds) {
    expect forecast(kitchen) == fed_as_planned(kitchen)
  }
}

type HalfBatch = Int where 1 <= it <= 150

test "each site eats just what's forecast, after two batches are poured together" (
  batches: [(ShortPause, HalfBatch); 4],
  later: ShortPause,
) {
  set_time_limit(10m)
  var kitchen = small_kitchen(holding: 90)
  for id in 0..4 {
    wait_until(edit kitchen, kitchen.now + batches[id].0 * tick)
    kitchen.start(id, :tarhana, batches[id].1)
  }

  // The first two are then cooked and still good, and the others may be on the burner.
  while kitchen.cauldrons[1].ready_food(kitchen.now) is none { kitchen.advance() }
  wait_until(edit kitchen, kitchen.now + 3 * later * tick)
  (from, into): (CauldronId, CauldronId) = each((0, 1), (1, 0))
  kitchen.pour(from, into)
  expect forecast(kitchen) == fed_as_planned(kitchen)
}

// How many would go without at this sitting after these jobs, and the proposals that follow.
fn gap_after(kitchen: Kitchen, jobs: [Advice]) -> Int {
  var playthrough = quiet_playthrough(kitchen)
  for advice in jobs { playthrough.play(advice.move()) }
  Plan(playthrough.kitchen, []).covers[0].gap()
}

test "a cauldron is due to be thrown out just if that feeds more, with all else that's due" (
  built_in: BuiltIn,
  deeds: Deeds,
) {
  set_time_limit(10m)
  for kitchen in kitchens_along(built_in.scenario(), deeds) {
    jobs = due_now(quiet_playthrough(kitchen)).filter(it => it.job is :send | :throw_out)
    for cauldron in 0..cauldron_count {
      sending = Advice { cauldron, job: :send, at: kitchen.now }
      if kitchen.cauldrons[cauldron].ready_food(kitchen.now) is none or jobs.has(sending) {
        continue
      }

      emptying = Advice { ..sending, job: :throw_out }
      others = jobs.filter(it => it != emptying)
      expect jobs.has(emptying)
        == (gap_after(kitchen, others + [emptying]) < gap_after(kitchen, others))
    }
  }
}

// With an hour's holding time, most longer drives would be beyond the reach of every batch.
type ShortDrive = Int where 1 <= it <= 8
type Rush = [(ShortPause, Recipe, BatchSize, Bool); 6]

// The kitchens of a lunch that's cooked late, so that one batch won't get as far as the next. Some
// food is left waiting, and some beans unlit.
fn kitchens_in_a_rush(sites: [(Crowd, ShortDrive); 5], rush: Rush) -> List<Kitchen> {
  stock = small_kitchen(scarce: [(:water, 2_000_000)]).stock
  var kitchen = Kitchen(at(1, 0), 60, stock, valley([0, 0, 0, 0, 0]))
  for i, (crowd, drive) in sites {
    kitchen.change_headcount(i, crowd)
    kitchen.change_road(i, drive * tick)
  }

  for id in 0..cauldron_count {
    if rush[id].1 == :beans { kitchen.start(id, :beans, rush[id].2) }
  }

  var kitchens = List<Kitchen>()
  wait_until(edit kitchen, at(11, 50))
  for id in 0..cauldron_count {
    (pause, recipe, portions, is_prompt) = rush[id]
    wait_until(edit kitchen, kitchen.now + (pause + 1) * tick)
    if kitchen.now >= at(14, 0) { break }
    kitchens.push(kitchen)
    if recipe == :beans { kitchen.light(id) } else { kitchen.start(id, recipe, portions) }
    kitchens.push(kitchen)
    if is_prompt { send_all_due(edit kitchen) }
  }

  kitchens
}

fn send_all_due(edit kitchen: Kitchen) {
  for advice in due_now(quiet_playthrough(kitchen)).filter(it => it.job == :send) {
    kitchen.send(advice.cauldron)
  }
}

test "each site eats just what's forecast, even in a rush" (
  sites: [(Crowd, ShortDrive); 5],
  rush: Rush,
) {
  set_time_limit(10m)
  for kitchen in kitchens_in_a_rush(sites, rush) {
    expect forecast(kitchen) == fed_as_planned(kitchen)
  }
}

test "each proposed portion feeds one more person, even in a rush" (
  sites: [(Crowd, ShortDrive); 5],
  rush: Rush,
) {
  set_time_limit(10m)
  for kitchen in kitchens_in_a_rush(sites, rush) {
    plan = Plan(kitchen, [])
    expect Outlook(kitchen).covers[0].gap() - plan.covers[0].gap()
      == plan.proposals.filter(it => it.sitting == :lunch).sum(it => it.portions)
  }
}

test "a batch that's only being considered isn't taken for one that's on the burner" {
  rush: Rush = [
    (3, :canned_beans, 20, false), (3, :beans, 1, false), (0, :canned_beans, 2, false),
    (4, :tarhana, 1, false), (0, :tarhana, 1, false), (0, :bulgur, 1, false),
  ]
  for kitchen in kitchens_in_a_rush([(1, 1), (1, 1), (1, 1), (44, 2), (26, 6)], rush) {
    expect forecast(kitchen) == fed_as_planned(kitchen)
  }
}

test "any written drill can be played as advised, and each meal is then served or missed" (
  sketch: Sketch,
  holding: Holding,
) {
  set_time_limit(10m)
  drill = sketch.drill()
  playthrough = advised_day(:written(drill), holding)
  expect playthrough.kitchen.tallies.size == 3 * drill.sites.size
    and playthrough.deliveries.is_empty()
  expect fed(playthrough).sum() == playthrough.kitchen.served
  for tally in playthrough.kitchen.tallies {
    var at_close = drill.sites[tally.site].people, left_while_open = 0
    for cue in drill.events.filter(it => it.at < tally.sitting.closes) {
      if cue.event is :headcount(site, change) and site == tally.site {
        at_close += change
        if change < 0 and tally.sitting.is_open(cue.at) { left_while_open -= change }
      }
    }

    // Those who left are counted just if they had eaten.
    expect 0 <= tally.fed + tally.missed - at_close <= left_while_open and tally.missed <= at_close
  }
}

test "each site of a written drill eats just what's forecast" (sketch: Sketch, deeds: Deeds) {
  set_time_limit(10m)
  if kitchens_along(:written(sketch.drill()), deeds).last() is some(kitchen) {
    expect forecast(kitchen) == fed_as_planned(kitchen)
  }
}

test "nothing that can be seen of a drill depends on the events still to come" (
  sketch: Sketch,
  when: When,
) {
  set_time_limit(10m)
  (drill, now) = (sketch.drill(), sketches.time(when))
  var whole = Playthrough(:written(drill), 120)
  var so_far =
    Playthrough(:written(Script { ..drill, events: drill.events.filter(it => it.at <= now) }), 120)
  follow_advice(edit whole, now)
  follow_advice(edit so_far, now)
  expect whole.kitchen == so_far.kitchen and whole.deliveries == so_far.deliveries
  expect whole.reports == so_far.reports and whole.spells == so_far.spells
  expect advise(whole) == advise(so_far)
}

// Liman has 200 people and Çarşı 100, with plenty in the stores.
fn hatay_with_liman(drive: Int) -> Script {
  var script = Script { ..hatay(), stores: Map.of(Supply.all, it => (it, 1000)), events: [] }
  script.sites[0].drive = drive
  script
}

test "a site is cooked for in time however long its drive, if the food will keep that far" {
  drive = each(145, 150, 180)
  holding: Holding = each(180, 240)

  // At breakfast, even the quickest dish would get to the farthest at 09:25.
  breakfast = if drive == 180 { 200 } else { 0 }
  expect missed(advised_day(:written(hatay_with_liman(drive)), holding)) == [breakfast, 0, 0]
}

test "a distant site with nobody at it changes no proposal" {
  var near = hatay_with_liman(40)
  var far = copy near
  far.sites[2].drive = 180
  expect advised_day(:written(far), 240).spells == advised_day(:written(near), 240).spells
}
