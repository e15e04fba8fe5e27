import test_tabs { css, open_tab, role }
import ../rules/fixtures { cue, hatay, one_site, with_sites }
import ../rules/recipes { Supply }
import ../steps { clock, column, follow_advice_until, open_drill, skip_to }

with test_tabs

test "a day of following every proposal ends with a short lunch" {
  tab = open_tab("/")
  follow_advice_until(tab, "20:00")
  expect tab.is_visible("96 meals were missed today.") and tab.is_disabled("Run")

  // 946 + 985 + 1,203 ate, and dinner was already cooking for the 58 who left for Mersin.
  expect tab.texts(css(".yours")) == ["3,134", "96", "58"]
  expect column(tab, "#debrief", 3)
    == "326 of 358 | 199 of 218 | 273 of 299 | 110 of 121 | 77 of 85"
  expect column(tab, "#debrief", 4) == "all 358 | all 160 | all 299 | all 301 | all 85"
  expect column(tab, "#debrief", 5) == "32 | 19 | 26 | 11 | 8"

  tab.click("Rehearse this day again")
  expect clock(tab) == "06:00" and tab.is_disabled("Undo")
}

test "everyone can be fed by keeping back the water that dinner's beans would take" {
  tab = open_tab("/")
  tab.click("Choose for cauldron 4")
  tab.type("Portions", "100")
  tab.click("Put to soak")
  follow_advice_until(tab, "20:00")
  expect tab.texts(css("#debrief h2")) == ["Everyone ate. Elinize sağlık!"]
  expect tab.texts(css(".yours")) == ["3,230", "0", "58"]
  expect tab.is_visible("3,134 by following every proposal")
  expect tab.is_visible("96 by following every proposal")
}

test "a holding time that's chosen at dinner doesn't change the advised day's lunch" {
  set_time_limit(120s)
  tab = open_tab("/")
  tab.click("New drill")
  tab.click("Aftershock")
  follow_advice_until(tab, "18:30")
  tab.type("Holding time", "3 h")
  follow_advice_until(tab, "20:00")
  expect tab.is_visible("128 meals were missed today.")
  expect tab.is_visible("128 by following every proposal")
}

test "whoever follows every proposal matches the advised day, whenever the holding time changes" {
  set_time_limit(120s)
  (first, second) = each(("1 h", "4 h"), ("4 h", "1 h"))
  time = each("09:00", "11:40", "14:00")
  tab = open_tab("/")
  tab.click("New drill")
  tab.click("Aftershock")
  tab.type("Holding time", first)
  follow_advice_until(tab, time)
  tab.type("Holding time", second)
  follow_advice_until(tab, "20:00")
  expect tab.texts(css("dd.advised"))
    == tab.texts(css(".yours")).map(figure => "{figure} by following every proposal")
}

test "beans that are thrown out count as never eaten" {
  tab = open_tab("/")
  tab.click("Throw out cauldron 6")
  skip_to(tab, "20:00")
  tab.reload()
  expect tab.texts(css(".yours")) == ["0", "3,230", "300"]
}

test "the debrief has just the drill's own sites, and says when one was empty" {
  var script = hatay()
  script.events[0].at = 10 * 60
  tab = open_drill(script, now: 20 * 60)
  expect column(tab, "#debrief", 1) == "Liman | Çarşı | Köprü"
  expect column(tab, "#debrief", 2) == "0 of 200 | 0 of 100 | nobody there"
  expect column(tab, "#debrief", 5) == "600 | 300 | 200"
}

test "the table counts those who ate and then left, and adds up to the meals served and missed" {
  (leaving, coming, row, totals): (Int, Int, Str, List<Text>) = each(
    (100, 0, "all 300 | all 200 | all 200 | 0", ["700", "0"]),
    (300, 0, "all 300 | nobody there | nobody there | 0", ["300", "0"]),
    (100, 50, "300 of 350 | all 250 | all 250 | 50", ["800", "50"]),
  )
  var script = one_site(300, 10, [(:lentils, 50)])
  script.events.push(cue(8 * 60 + 30, :headcount(0, -leaving)))
  if coming > 0 { script.events.push(cue(8 * 60 + 50, :headcount(0, coming))) }
  tab = open_drill(script)
  follow_advice_until(tab, "20:00")
  expect [2, 3, 4, 5].map(it => column(tab, "#debrief", it)).join(" | ") == row
  expect tab.texts(css(".yours"))[..2] == totals
}

test "someone who leaves hungry isn't a missed meal" {
  var script = one_site(300, 10, [(:lentils, 5)])
  script.events.push(cue(8 * 60 + 30, :headcount(0, -250)))
  tab = open_drill(script)
  follow_advice_until(tab, "20:00")
  expect column(tab, "#debrief", 2) == "all 100" and column(tab, "#debrief", 5) == "100"
}

test "people who leave as a sitting opens have eaten, and those who come as it closes aren't counted" {
  (time, change, row, totals): (Int, Int, Str, List<Text>) = each(
    (7 * 60 + 25, -100, "all 200 | all 200 | all 200", ["600", "0", "100"]),
    (7 * 60 + 30, -100, "all 300 | all 200 | all 200", ["700", "0", "0"]),
    (9 * 60, 100, "all 300 | all 400 | 300 of 400", ["1,000", "100", "0"]),
  )
  var script = one_site(300, 10, [(:lentils, 50)])
  script.events.push(cue(time, :headcount(0, change)))
  tab = open_drill(script)
  follow_advice_until(tab, "20:00")
  expect [2, 3, 4].map(it => column(tab, "#debrief", it)).join(" | ") == row
  expect tab.texts(css(".yours")) == totals
}

test "a far site is left short with full stores, if a second round of cooking can't reach it" {
  set_time_limit(120s)
  tab = open_drill(with_sites([(1500, 10), (500, 120)], Supply.all.map(it => (it, 10_000))))
  follow_advice_until(tab, "20:00")
  expect column(tab, "#debrief", 2) == "all 1,500 | 428 of 500"
  expect tab.is_visible("72 meals were missed today.")
}
