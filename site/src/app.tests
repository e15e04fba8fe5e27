import test_tabs { BrowserTab, css, open_tab, wait }
import ./rules/camp { Site }
import ./rules/fixtures { cue, hatay, hatay_with, largest }
import ./rules/food { Holding }
import ./rules/rehearsal { Rehearsal, Turn }
import ./rules/script { Event, Script }
import ./steps {
  card, clock, column, cook, follow_advice_until, is_inside, open_drill, open_rehearsal, run_to,
  skip_to,
}

with test_tabs

test "the day opens with soup proposed for breakfast, and beans to soak for dinner" {
  tab = open_tab("/")
  expect clock(tab) == "06:00" and tab.has_text(css(".prompt"), "4 jobs are due now.")
  expect card(tab, 1) == "Proposed | Lentil soup | 300 portions for breakfast"
  expect card(tab, 4) == "Proposed | Bean stew | 300 portions for dinner | Must soak for 8 h first"
  expect card(tab, 5) == "Empty | It isn't needed for breakfast."
  expect card(tab, 6)
    == "Soaking | Bean stew | 300 portions | Soaking until 09:00 | Light at 10:00 for lunch"
  expect tab.is_disabled("Light cauldron 6")
}

test "the day in README.md goes as it says" {
  set_time_limit(120s)
  tab = open_tab("/")
  expect tab.texts(css(".title small, .figure"))
    == ["The late tanker", "3,375 for 2,700 needed today"]
  tab.click("Do all that's due")
  expect [1, 2, 3].all(it => card(tab, it).starts_with("Cooking | Lentil soup"))
  expect card(tab, 4).starts_with("Soaking") and card(tab, 4).ends_with("for dinner")
  for time in ["06:35", "06:50"] {
    tab.click("Skip ahead")
    expect clock(tab) == time
  }

  tab.click("Send cauldron 1")
  expect column(tab, "dialog", 4) == "114 | 69 | 52 | 38 | 27"
  tab.click("Send 300 portions")
  follow_advice_until(tab, "10:40")
  expect tab.has_text(css(".summary"), "985 of 1,081 people")
  follow_advice_until(tab, "20:00")
  expect tab.texts(css(".yours")) == ["3,134", "96", "58"]
}

test "a batch cooks, nears its limit, and is thrown out" {
  tab = open_tab("/")
  tab.click("Start cauldron 2")
  expect card(tab, 2) == "Cooking | Lentil soup | 300 portions | Ready at 06:50"
  skip_to(tab, "06:50")
  expect card(tab, 2) == "Ready | Lentil soup | 300 portions | Serve by 08:50"
  skip_to(tab, "08:20")
  expect card(tab, 2).starts_with("Near its limit") and tab.is_visible("Send cauldron 2")
  skip_to(tab, "08:55")
  expect not tab.is_visible("Send cauldron 2")
}

test "a shorter holding time applies to food that's already cooked, and can be undone" {
  tab = open_tab("/")
  tab.click("Start cauldron 1")
  skip_to(tab, "08:20")
  tab.type("Holding time", "1 h")
  expect not tab.is_visible("Send cauldron 1")
  tab.click("Undo")
  expect tab.is_visible("Send cauldron 1") and tab.value("Holding time") == "120"
}

test "substitutes are proposed when the tanker is late" {
  tab = open_tab("/")
  follow_advice_until(tab, "11:00")
  expect card(tab, 1)
    == "Proposed | Bulgur pilaf | 261 portions for lunch | Instead of rice pilaf: to save water"
}

test "the clock runs until there's news, unless it's told not to stop" {
  tab = open_tab("/")
  tab.click("Run")
  wait(10s)
  expect clock(tab) == "06:35"
  tab.click("Stop for news")
  tab.click("Do all that's due")
  tab.click("Run")
  wait(7600ms)
  tab.click("Pause")
  wait(10s)
  expect clock(tab) == "07:00"
}

test "a reload keeps the drill, and its moves can still be undone" {
  tab = open_tab("/")
  tab.click("Start cauldron 1")
  tab.click("Skip ahead")
  tab.reload()
  expect clock(tab) == "06:35" and card(tab, 1).starts_with("Cooking")
  tab.click("Undo")
  expect clock(tab) == "06:00" and card(tab, 1).starts_with("Proposed") and tab.is_disabled("Undo")
}

test "two tabs share one drill, and only one of their clocks keeps running" {
  first = open_tab("/")
  second = open_tab("/")
  first.click("Start cauldron 1")
  second.click("Start cauldron 2")
  first.click("Run")
  wait(100ms)
  second.click("Run")
  wait(1200ms)
  expect clock(first) == "06:15" and clock(second) == "06:15"
  expect card(first, 2).starts_with("Cooking") and card(second, 1).starts_with("Cooking")
}

test "the drill goes on when nothing can be saved" {
  tab = open_tab("/")
  tab.set_storage_full(true)
  tab.click("Start cauldron 1")
  tab.click("Skip ahead")
  expect clock(tab) == "06:35" and card(tab, 1).starts_with("Cooking")
}

test "the keys run the drill, but not from inside a dialog" {
  tab = open_tab("/")
  tab.press("d")
  tab.press("s")
  expect clock(tab) == "06:35" and card(tab, 4).starts_with("Soaking")
  tab.press("?")
  expect tab.is_visible("Skip to the next news or job")
  expect tab.has_text(css("dialog"), "Pour into… frees a cauldron")
  tab.press("s")
  tab.click("Close")
  expect clock(tab) == "06:35"
}

test "the keyboard can reach everything that has a tooltip" {
  set_time_limit(120s)
  tab = open_tab("/")
  for time in ["06:00", "11:30", "20:00"] {
    follow_advice_until(tab, time)
    tips = tab.count(css("[data-tip]"))
    expect tips > 0 and tab.count(css("button[data-tip], [data-tip][tabindex='0']")) == tips
  }
}

test "a saved drill that can't be read gives a new one" {
  tab = open_tab("/")
  tab.store(:local, "rehearsal", `{"holding": 9000, "now": 700}`)
  tab.reload()
  expect clock(tab) == "06:00" and tab.value("Holding time") == "120"
}

test "a saved holding time that the list doesn't offer is out of range" {
  tab = open_tab("/")
  saved = each(
    `{"holding": 77, "now": 700}`,
    `{"turns": [{"at": 360, "move": {"hold": 77}}], "now": 700}`,
  )
  tab.store(:local, "rehearsal", saved)
  tab.reload()
  expect tab.value("Holding time") == "120" and clock(tab) == "06:00"
}

test "whatever holding times are saved, the list shows the one that's in force" {
  set_time_limit(120s)
  offered = [60, 90, 120, 180, 240]
  minutes = 60 + 30 * each(0..=6)
  times: (Holding, Holding) = each((minutes, 90), (180, minutes))
  turns: List<Turn> = [Turn { at: 360, move: :hold(times.1) }]
  tab = open_rehearsal(Rehearsal { holding: times.0, turns })
  tab.reload()
  if offered.has(times.0) and offered.has(times.1) {
    expect tab.value("Holding time") == "{times.1}"
    tab.click("Undo")
    expect tab.value("Holding time") == "{times.0}"
  } else {
    expect tab.value("Holding time") == "120" and tab.is_disabled("Undo")
    tab.click("Start cauldron 1")
    expect tab.value("Holding time") == "120" and card(tab, 1).starts_with("Cooking")
  }
}

test "no run of clicks breaks the page" {
  set_time_limit(480s)
  open_tab("/").run_random_steps(300)
}

test "the page fits a phone" {
  set_time_limit(120s)
  tab = open_tab("/")
  tab.resize(360, 740)
  follow_advice_until(tab, "11:30")
  expect not tab.overflows_horizontally(css("html"))
  tab.click("Send cauldron 1")
  expect not tab.overflows_horizontally(css("dialog"))
}

test "food that's thrown out frees its cauldron, and goes to no site" {
  tab = open_tab("/")
  tab.click("Start cauldron 1")
  skip_to(tab, "06:50")
  tab.click("Throw out cauldron 1")
  expect card(tab, 1).starts_with("Proposed")
  skip_to(tab, "07:30")
  expect tab.is_visible("Breakfast has begun, with 946 people still waiting.")
}

test "a rehearsal that was saved before drills could be written still opens" {
  tab = open_tab("/")
  turns = `[{"at":360,"move":{"start":[0,"lentil",300]}},{"at":410,"move":{"send":0}}]`
  tab.store(
    :local,
    "rehearsal",
    `{"scenario":"late_tanker","holding":120,"turns":` + turns + `,"now":410}`,
  )
  tab.reload()
  expect clock(tab) == "06:50" and column(tab, "#shares", 3) == "114 | 69 | 52 | 38 | 27"
  tab.store(:local, "rehearsal", `{"scenario":{"unscripted":77},"holding":90,"turns":[],"now":400}`)
  tab.reload()
  expect clock(tab) == "06:40" and tab.is_visible("An unscripted day")
}

test "a written drill opens with its own sites, and with no beans if it has none" {
  tab = open_drill(hatay())
  expect tab.texts(css(".title small")) == ["Hatay"]
  expect tab.texts(css(".name")) == ["Liman · 200", "Çarşı · 100", "Köprü · 0"]
  expect column(tab, "#shares", 1) == "Liman | Çarşı | Köprü"
  expect tab.texts(css("article .badge")).all(it => it == "Empty" or it == "Proposed")
  expect not tab.has_text(css(".reports"), "night shift")
  expect tab.texts(css(".figure")) == ["300 for 900 needed today"]
  skip_to(tab, "06:30")
  expect tab.texts(css(".figure")) == ["300 for 1,200 needed today"]
  expect tab.texts(css(".report.fresh p")) == ["Köprü has 100 more to feed."]
  expect open_tab("/", browser: "other")
    .has_text(css(".reports"), "dinner. The night shift has put")
}

test "a rehearsal whose drill has been edited to break the rules isn't played" {
  (from, to) = each((`"drive":40`, `"drive":12`), (`"at":540`, `"at":605`))
  tab = open_drill(hatay())
  saved = tab.stored(:local, "rehearsal") else panic("it has just been stored")
  tab.store(:local, "rehearsal", saved.replace(from, to))

  // A tab that's open keeps the last drill that it could read.
  expect tab.texts(css("#site-1 .state")) == ["40 min away"]
  tab.reload()
  expect tab.texts(css(".title small")) == ["The late tanker"]
}

test "the longest names and messages push nothing out of sight on a phone" {
  set_time_limit(120s)
  tab = open_drill(largest())
  tab.resize(360, 740)
  follow_advice_until(tab, "06:50")
  for part in ["html", ".reports", ".pantry"] { expect not tab.overflows_horizontally(css(part)) }
  expect is_inside(tab.bounding_box(css("#shares table")), tab.bounding_box(css("#shares")))
  tab.click("Send cauldron 1")
  expect tab.bounding_box(css("dialog table")).width < tab.bounding_box(css("dialog")).width
}

// Sends 1,200 portions at 06:50 to a site of 2,000. The other site is empty, and has a number for
// its name.
fn with_a_crowd() -> BrowserTab {
  sites: List<Site> = [
    Site { name: "Liman", people: 2000, drive: 30 },
    Site { name: "1923", people: 0, drive: 10 },
  ]
  tab = open_drill(Script { ..largest(), sites, beans: 0, deliveries: [], events: [] })
  for number in 1..=5 { cook(tab, number, "Lentil soup", 300) }
  skip_to(tab, "06:50")
  for number in 1..=4 {
    tab.click("Send cauldron {number}")
    tab.click("Send 300 portions")
  }

  tab
}

test "the map and the tables write thousands with a comma, but leave a site's name alone" {
  set_time_limit(120s)
  tab = with_a_crowd()
  expect tab.texts(css(".sign .name")) == ["Liman · 2,000", "1923 · 0"]
  expect tab.texts(css("#site-1 .state")) == ["1,200 coming"]
  expect tab.texts(css(".van text")) == ["1,200"]
  expect [1, 2, 3, 4].map(it => column(tab, "#shares", it))
    == ["Liman | 1923", "2,000 | 0", "1,200 | 0", "2,000 | 0"]
  tab.click("Send cauldron 5")
  expect [1, 2, 3].map(it => column(tab, "dialog", it))
    == ["Liman | 1923", "2,000 | 0", "1,200 | 0"]
  tab.click("Cancel")

  run_to(tab, "07:20")
  expect tab.texts(css("#site-1 .state")) == ["1,200 delivered"]
  skip_to(tab, "12:30")
  expect tab.texts(css("#site-1 .state")) == ["2,000 waiting"]
  skip_to(tab, "20:00")
  expect [1, 2, 5].map(it => column(tab, "#debrief", it))
    == ["Liman | 1923", "1,200 of 2,000 | nobody there", "4,800 | 0"]
}

test "a column with commas is still sorted by its numbers" {
  var script = hatay()
  script.sites[0].people = 1500
  tab = open_drill(script)
  tab.click("People")
  expect column(tab, "#shares", 2) == "0 | 100 | 1,500"

  // The exact shares of 300 are 18.75 and 281.25, and the odd portion goes to the larger site.
  expect column(tab, "#shares", 5) == "0 | 82 | 1,218"
}

// All that the page says at this time, and what it draws on the map.
fn seen_at(script: Script, now: Int) -> (Text, List<Int>) {
  tab = open_drill(script, now: now)
  seen = (tab.screen(), [".tent", ".road.slow", ".late", ".block"].map(it => tab.count(css(it))))
  tab.close()
  seen
}

test "the page is the same with or without an event, until its time" {
  set_time_limit(120s)
  noon = 12 * 60
  event: Event =
    each(:headcount(0, 1800), :road(1, 180), :loss(:lentils, 20), :delay(2, 1195), :cancel(2))
  eventful = hatay_with([cue(noon, event)])
  expect seen_at(eventful, noon - 5) == seen_at(hatay(), noon - 5)
  expect seen_at(eventful, noon) != seen_at(hatay(), noon)
}
