import ./clock { at }
import ./fixtures { BuiltIn, cue, small_kitchen, two_soups, wait_until }
import ./food { Holding }
import ./playing { Deeds, advised_day, fed, kitchens_along, missed, quiet_playthrough, tallies_at }
import ./sketches { Sketch }

// Of 1,010 liters, breakfast takes 473 and two batches of beans 420. The other 117 make 200
// portions of canned beans and 485 of bulgur, so with 300 of bean stew there's lunch for 985 out of
// 1,081.
test "trusting the late tanker leaves lunch short, and every site bears its part" {
  playthrough = advised_day(:late_tanker, 120)
  expect missed(playthrough) == [0, 96, 0]
  for tally in tallies_at(playthrough, :lunch) {
    expect (tally.fed * 1081 - 985 * (tally.fed + tally.missed)).abs() < 1081
  }
}

test "six cauldrons are used twice over when the crowd outgrows them" {
  // Only Tepeköy misses its lunch, since the landslide puts it beyond the holding time.
  expect missed(advised_day(:aftershock, 120)) == [0, 128, 0]
}

test "following every proposal, the gas leak costs no meal" {
  expect missed(advised_day(:gas_leak, 120)) == [0, 0, 0]
}

test "the kitchen never refuses what's advised" (built_in: BuiltIn, holding: Holding) {
  set_time_limit(10m)
  expect advised_day(built_in.scenario(), holding).kitchen.served > 2000
}

test "leftovers are thrown out only to feed more people" {
  var playthrough = Playthrough(:aftershock, 60)
  playthrough.play(:start(0, :canned_beans, 10))
  playthrough.advance_to(at(6, 25))

  // These beans won't last until breakfast, but four cauldrons are enough for it.
  expect advise(playthrough).all(it => it.job != :throw_out)
  playthrough.play(:start(1, :beans, 10))
  expect advise(playthrough).filter(it => it.job == :throw_out).map(it => it.cauldron) == [0]
}

test "good food isn't thrown out for a cauldron that sending will free anyway" {
  var kitchen = small_kitchen(holding: 60)
  for id in 0..cauldron_count { kitchen.start(id, :lentil, 100) }
  wait_until(edit kitchen, at(7, 30))

  // Four cauldrons feed the three sites in reach, and the other two sites need just one batch.
  expect due_now(quiet_playthrough(kitchen)).map(it => it.job) == [Job.send, :send, :send, :send]
}

test "the clock stops for news and for new jobs, but not again for one that's ignored" {
  var playthrough = Playthrough(:late_tanker, 120)
  playthrough.play(:start(0, :tarhana, 100))
  expect next_stop(playthrough) == at(6, 30)
  playthrough.advance_to(at(6, 30))
  expect next_stop(playthrough) == at(6, 35)
}

test "the oldest food goes first, so that newer food can make up the far sites" {
  (older, newer): (CauldronId, CauldronId) = each((0, 1), (1, 0))
  var playthrough = quiet_playthrough(two_soups((older, 150), (newer, 100)))
  sends = due_now(playthrough).filter(it => it.job == :send)
  expect sends.map(it => it.cauldron) == [older, newer]
  for advice in sends { playthrough.play(advice.move()) }
  expect playthrough.kitchen.camps.map(camp => camp.unserved()) == [100, 50, 50, 25, 25]
}

// How many would go without at this sitting after these jobs, and the proposals that follow.
fn gap_after(kitchen: Kitchen, jobs: [Advice]) -> Int {
  var playthrough = quiet_playthrough(kitchen)
  for advice in jobs { playthrough.play(advice.move()) }
  Plan(playthrough.kitchen, []).covers[0].gap()
}

test "a cauldron is due to be thrown out just if that feeds more, with all else that's due" (
  built_in: BuiltIn,
  deeds: Deeds,
) {
  set_time_limit(10m)
  for kitchen in kitchens_along(built_in.scenario(), deeds) {
    jobs = due_now(quiet_playthrough(kitchen)).filter(it => it.job is :send | :throw_out)
    for cauldron in 0..cauldron_count {
      sending = Advice { cauldron, job: :send, at: kitchen.now }
      if kitchen.cauldrons[cauldron].ready_food(kitchen.now) is none or jobs.has(sending) {
        continue
      }

      emptying = Advice { ..sending, job: :throw_out }
      others = jobs.filter(it => it != emptying)
      expect jobs.has(emptying)
        == (gap_after(kitchen, others + [emptying]) < gap_after(kitchen, others))
    }
  }
}

test "any written drill can be played as advised, and each meal is then served or missed" (
  sketch: Sketch,
  holding: Holding,
) {
  set_time_limit(10m)
  drill = sketch.drill()
  playthrough = advised_day(:written(drill), holding)
  expect playthrough.kitchen.tallies.size == 3 * drill.sites.size
    and playthrough.deliveries.is_empty()
  expect fed(playthrough).sum() == playthrough.kitchen.served
  for tally in playthrough.kitchen.tallies {
    var at_close = drill.sites[tally.site].people, left_while_open = 0
    for cue in drill.events.filter(it => it.at < tally.sitting.closes) {
      if cue.event is :headcount(site, change) and site == tally.site {
        at_close += change
        if change < 0 and tally.sitting.is_open(cue.at) { left_while_open -= change }
      }
    }

    // Those who left are counted just if they had eaten.
    expect 0 <= tally.fed + tally.missed - at_close <= left_while_open and tally.missed <= at_close
  }
}
