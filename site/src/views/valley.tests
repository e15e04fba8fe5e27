import test_tabs { css, open_tab, role }
import ../rules/clock { at }
import ../rules/fixtures { cue, hatay, largest, one_site }
import ../steps {
  are_apart, column, cook, run_to, follow_advice_until, is_inside, open_drill, skip_to,
}

with test_tabs

test "the map follows one cauldron from the vans to the tents" {
  tab = open_tab("/")
  tab.click("Start cauldron 1")
  skip_to(tab, "06:50")
  tab.click("Send cauldron 1")
  tab.click("Send 300 portions")
  expect tab.texts(css(".van text")) == ["114", "69", "52", "38", "27"]
  expect tab.texts(css("#site-1 p")) == ["Stadyum · 358", "114 coming"]
  expect tab.count(css("#site-1 .tent")) == 12 and tab.count(css("#site-1 .coming")) == 3
  expect tab.count(css(".tent.hungry")) == 0

  skip_to(tab, "08:45")
  expect tab.count(css(".van")) == 0
  expect tab.texts(css("#site-1 .state")) == ["244 waiting"]
  expect tab.count(css("#site-1 .fed")) == 3 and tab.count(css("#site-1 .hungry")) == 9
}

test "cauldrons that leave together share a van, and delays show on the roads" {
  tab = open_tab("/")
  follow_advice_until(tab, "06:50")
  tab.click("Do all that's due")

  // The exact shares of 900 are 340.6, 207.4, 156.0, 115.1 and 80.9.
  expect tab.texts(css(".van text")) == ["341", "207", "156", "115", "81"]
  expect tab.count(css(".road.slow, .truck.late")) == 0

  skip_to(tab, "11:45")
  expect tab.texts(css(".truck.late p")) == ["Water 15:30"] and tab.count(css(".road.slow")) == 1
  expect tab.texts(css("#site-5 .state")) == ["1 h 10 min away"]
}

test "food that will spoil on a blocked road isn't shown as coming" {
  tab = open_tab("/")
  tab.click("New drill")
  tab.click("Aftershock")
  follow_advice_until(tab, "11:40")
  expect tab.texts(css("#site-5 .state")) == ["89 won't make it"]
  follow_advice_until(tab, "13:35")
  expect tab.is_visible("Thrown out: 89 portions past the holding time.")
  expect tab.texts(css("#site-5 .state")) == ["128 waiting"] and tab.count(css(".van")) == 0
}

test "a van gains nothing when its road gets quicker, and is held up when it slows again" {
  var script = one_site(200, 100, [(:lentils, 10)])
  script.events.push(cue(at(6, 55), :road(0, 30)))
  quicker = open_drill(script)
  follow_advice_until(quicker, "20:00")
  expect column(quicker, "#debrief", 2) == "all 200"
  quicker.close()

  script.events.push(cue(at(7, 0), :road(0, 90)))
  tab = open_drill(script)
  follow_advice_until(tab, "06:55")
  expect tab.texts(css("#site-1 .state")) == ["200 coming"]
  follow_advice_until(tab, "07:00")
  expect tab.texts(css("#site-1 .state")) == ["200 won't make it"]
  follow_advice_until(tab, "20:00")
  expect tab.texts(css(".yours"))[0] == "0"
}

test "the map has just the drill's own sites, with the nearest placed nearest" {
  tab = open_drill(hatay())
  expect tab.is_visible(role(:img, "Map of the kitchen and its 3 tent sites"))
    and tab.count(css(".road")) == 5
  expect tab.attribute(css("#site-2"), "transform") == "translate(205 90)"
  expect tab.count(css("#site-1 .tent")) == 7 and tab.count(css("#site-3 .tent")) == 0
  expect tab.texts(css(".truck p")) == ["Water 10:00", "Canned beans 19:25"]
}

test "a site with nobody at it isn't said to be fed" {
  var script = hatay()
  script.events.clear()
  tab = open_drill(script, now: 7 * 60 + 30)
  expect tab.texts(css("#site-2 .state, #site-3 .state")) == ["100 waiting", "20 min away"]
}

test "every site's sign and tents are on the map at once, and apart, even on a phone" {
  set_time_limit(120s)
  tab = open_drill(largest())
  for (width, legend) in [(360, "A tent is 130 people:"), (1280, "A tent is 70 people:")] {
    tab.resize(width, 740)
    map = tab.bounding_box(css("figure"))
    signs = tab.bounding_boxes(css(".sign"))
    tents = tab.bounding_boxes(css(".tent"))
    expect signs.size == 7 and are_apart(signs) and tab.is_visible(legend)
    expect (signs + tents).all(it => is_inside(it, map)) and map.height < 660.0
    expect tents.all(tent => signs.all(sign => not sign.overlaps(tent)))
    expect not tab.overflows_horizontally(css("html"))
  }
}

test "vans that leave minutes apart on a long drive are drawn as one" {
  var script = hatay()
  script.sites = [Site { name: "Liman", people: 200, drive: 100 }]
  script.events.clear()
  tab = open_drill(script)
  cook(tab, 1, "Lentil soup", 50)
  run_to(tab, "06:05")
  cook(tab, 2, "Lentil soup", 70)
  for (time, number, portions) in [("06:50", 1, 50), ("06:55", 2, 70)] {
    skip_to(tab, time)
    tab.click("Send cauldron {number}")
    tab.click("Send {portions} portions")
  }

  expect tab.texts(css(".van text")) == ["120"]
}
