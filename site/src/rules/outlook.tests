import ./advice { due_now }
import ./cauldron { BatchSize, CauldronId }
import ./clock { at, tick }
import ./fixtures { small_kitchen, two_soups, wait_until, with_sites }
import ./food { Holding }
import ./playing { fed, quiet_playthrough }
import ./playthrough { Playthrough }
import ./ranges { Crowd, Drive, Pause }
import ./recipes { Recipe, Supply }
import ./scenarios { village }

test "each cauldron counts for the first sitting that can use it" {
  var kitchen = small_kitchen()
  kitchen.start(0, :lentil, 250)
  kitchen.start(3, :beans, 100)
  outlook = Outlook(kitchen)
  expect outlook.purposes[0] == :breakfast and outlook.purposes[3] == :dinner
  expect outlook.covers.map(cover => cover.gap()) == [250, 500, 400]
}

test "the forecast shares out the oldest food first" {
  (older, newer): (CauldronId, CauldronId) = each((0, 1), (1, 0))
  cover = Outlook(two_soups((older, 150), (newer, 100))).covers[0]
  expect cover.needs.map(need => need.has) == [100, 50, 50, 25, 25]
}

test "the forecast doesn't count food that will spoil on the road" {
  var kitchen = small_kitchen(holding: 60)
  kitchen.start(0, :lentil, 250)
  wait_until(edit kitchen, at(6, 50))
  kitchen.send(0)
  kitchen.change_road(village, 65)
  expect Outlook(kitchen).covers[0].needs.map(need => need.has) == [100, 50, 50, 25, 0]
}

// How many eat at each sitting, if what's under way is lit and sent as advised, and nothing else is
// cooked.
fn fed_without_more(kitchen: Kitchen) -> List<Int> {
  var playthrough = quiet_playthrough(kitchen)
  while not playthrough.is_over() {
    if playthrough.kitchen.cauldrons.any(it => it != :empty) {
      for advice in due_now(playthrough).filter(it => it.job is :send | :light(_)) {
        playthrough.play(advice.move())
      }
    }

    playthrough.advance_to(playthrough.kitchen.now + tick)
  }

  fed(playthrough)
}

table Start     | time: Minute {
  dawn          | at(6, 0)
  in_breakfast  | at(7, 45)
  before_lunch  | at(9, 30)
  in_lunch      | at(12, 15)
  before_dinner | at(16, 30)
}

test "a batch's number for each sitting is how many more then eat at it" (
  sites: [(Crowd, Drive)?; 3],
  holding: Holding,
  beans: BatchSize,
  batches: [(Pause, Recipe, BatchSize); 4],
  start: Start,
) {
  set_time_limit(10m)
  others = sites.filter_map(it => it).map(((people, drive)) => (people / 2, drive * tick))
  script = with_sites([(100, 10)] + others, Supply.all.map(it => (it, 2000)), beans: beans)
  var playthrough = Playthrough(:written(script), holding)
  playthrough.advance_to(start.time)
  for id, (pause, recipe, portions) in batches {
    playthrough.advance_to(playthrough.kitchen.now + pause * tick)
    before = copy playthrough.kitchen
    playthrough.play(:start(id, recipe, portions))
    (without, with_it) = (fed_without_more(before), fed_without_more(playthrough.kitchen))
    gains = gains_from(id, before, playthrough.kitchen)
    expect Sitting.all.map(sitting => gains.filter(it => it.sitting == sitting).sum(it => it.more))
      == List.filled_by(3, i => with_it[i] - without[i])
  }
}
