import test_tabs { BrowserTab, becomes_true, css, open_tab, role, wait }
import ../rules/drill_file
import ../rules/fixtures { hatay, largest }
import ../rules/script { Script }
import ../steps {
  card, clock, column, follow_advice_until, is_inside, saved_titles, send_soup, skip_to, with_saved,
}

with test_tabs

fn field(entry: Str, name: Str) -> Text { css("#entry-{entry} [name={name}]") }

fn fill(tab: BrowserTab, entry: Str, fields: [(Str, Str)]) {
  for (name, text) in fields { tab.type(field(entry, name), text) }
}

fn add_event(tab: BrowserTab, fields: [(Str, Str)]) {
  tab.click("Add an event")
  fill(tab, "event-{rows(tab, "event")}", fields)
}

fn rows(tab: BrowserTab, kind: Str) -> Int { tab.count(css("[id^=entry-{kind}-]")) }

fn verdict(tab: BrowserTab) -> Text { tab.texts(css(".verdict p")).join("") }

fn try_it(tab: BrowserTab) {
  tab.click("Try it")
  expect verdict(tab) == "Playing the day…"
  wait(1s)
}

fn answer(tab: BrowserTab, label: Str) { tab.click(css("dialog.confirm button", text: label)) }

fn writing() -> BrowserTab {
  tab = open_tab("/")
  tab.click("New drill")
  tab.click("Write a drill")
  tab
}

fn editing_hatay() -> BrowserTab {
  tab = with_saved(hatay())
  tab.click("Edit Hatay")
  tab
}

fn downloaded(tab: BrowserTab, title: Str) -> Script {
  tab.click("Download {title}")
  expect becomes_true(5s, () => tab.downloads().size == 1)
  drill_file.read(tab.downloads()[0].body)
}

test "the form begins as the whole of the current day, and saved unchanged plays as that does" {
  set_time_limit(120s)
  tab = open_tab("/")
  tab.click("Do all that's due")
  skip_to(tab, "08:45")
  tab.click("New drill")
  tab.click("Write a drill")
  expect ["site", "delivery", "event"].map(it => rows(tab, it)) == [5, 1, 8]
  expect tab.value("Water (L)") == "1010" and tab.value("Night shift's beans (portions)") == "300"
  expect tab.value(field("site-1", "people")) == "312"
    and tab.value(field("delivery-1", "time")) == "10:00"
  try_it(tab)
  expect verdict(tab)
    == "96 meals would be missed by following every proposal, with a holding time of 2 h."
  tab.click("Save")
  tab.click(css(".saved .scenario"))
  follow_advice_until(tab, "20:00")
  expect tab.texts(css(".yours")) == ["3,134", "96", "58"]
}

test "Try it goes by the present holding time, and its answer goes when the form changes" {
  (holding, missed) = each(("2 h", 128), ("3 h", 39))
  tab = open_tab("/")
  tab.click("New drill")
  tab.click("Aftershock")
  tab.type("Holding time", holding)
  tab.click("New drill")
  tab.click("Write a drill")
  try_it(tab)
  expect verdict(tab).starts_with("{missed} meals") and verdict(tab).ends_with("of {holding}.")
  tab.type("Water (L)", "300")
  expect verdict(tab) == ""
}

test "water that just covers the night shift's beans opens the day with none" {
  tab = writing()
  tab.type("Water (L)", "209")
  tab.click("Save")
  expect verdict(tab) == "Night shift's beans: they take 210 L of water, and the stores have 209 L."
  expect tab.value("Water (L)") == "209"
  tab.type("Water (L)", "210")
  tab.click("Save")
  tab.click(css(".saved .scenario"))
  expect tab.texts(css(".utility-water .amount")) == ["0 L"]
}

test "a district's own drill can be typed in, and is still listed after a reload" {
  set_time_limit(120s)
  tab = writing()
  tab.type("Title", "Hatay")
  tab.type("Briefing", "")
  for _ in 0..8 { tab.click("Remove event 1") }
  for _ in 0..5 { tab.click("Remove site 1") }
  tab.click("Remove delivery 1")
  for i, site in hatay().sites {
    tab.click("Add a site")
    fill(tab, "site-{i + 1}", [
      ("name", site.name),
      ("people", "{site.people}"),
      ("drive", "{site.drive}"),
    ])
  }

  stores = [("Water (L)", "150"), ("Gas (kg)", "10"), ("Oil (L)", "10"), ("Red lentils (kg)", "20")]
  for (label, amount) in stores { tab.type(label, amount) }
  for name in ["Tarhana", "Dry beans", "Canned beans", "Rice", "Bulgur"] {
    tab.type("{name} (kg)", "0")
  }

  tab.type("Night shift's beans (portions)", "0")
  for _ in 0..3 { tab.click("Add a delivery") }
  fill(tab, "delivery-1", [("amount", "100"), ("time", "10:00")])
  fill(tab, "delivery-2", [("amount", "200"), ("time", "1100")])
  fill(tab, "delivery-3", [("supply", "Canned beans"), ("amount", "20"), ("time", "19.25")])
  add_event(tab, [("time", "6:30"), ("site", "Köprü"), ("figure", "100")])
  add_event(tab, [
    ("time", "09:00"),
    ("kind", "Delivery is delayed"),
    ("delivery", "1: 100 L of water at 10:00"),
    ("until", "12:00"),
  ])
  add_event(tab, [
    ("time", "10:30"),
    ("kind", "Delivery is cancelled"),
    ("delivery", "2: 200 L of water at 1100"),
  ])
  tab.click("Save")
  tab.reload()
  tab.click("New drill")
  expect becomes_true(5s, () => saved_titles(tab) == ["Hatay"])
  saved = downloaded(tab, "Hatay")
  expect saved.stock() == hatay().stock() and Script { ..saved, stores: hatay().stores } == hatay()
}

fn is_refused(tab: BrowserTab, beginning: Str) -> Bool {
  tab.click("Save")
  verdict(tab).starts_with(beginning)
}

test "a refusal names its entry, keeps what was typed, and saves nothing" {
  set_time_limit(120s)
  tab = editing_hatay()
  slips = [
    ("site-1", "drive", "12", "Site 1: the drive must be 5 to 180"),
    ("site-2", "people", "2,001", "Site 2: the number of people must be 0 to 2,000"),
    ("site-2", "people", "many", "Site 2: the number of people must be a whole number"),
    ("site-3", "name", "Liman", "Site 3: another site is already called Liman"),
    ("event-1", "time", "06:00", "Event 1: the time must be 06:05 to 19:55"),
    ("event-2", "time", "10:05", "Event 2: delivery 1 has already arrived"),
  ]
  for (entry, name, typed, refusal) in slips {
    before = tab.value(field(entry, name))
    tab.type(field(entry, name), typed)
    expect is_refused(tab, refusal) and tab.value(field(entry, name)) == typed
    expect tab.is_focused(css("#entry-{entry}.wrong"))
    tab.type(field(entry, name), before)
  }

  add_event(tab, [
    ("time", "07:00"), ("kind", "People leave"), ("site", "Çarşı"), ("figure", "101"),
  ])
  expect is_refused(tab, "Event 4: Çarşı would have -1 people")
  fill(tab, "event-4", [
    ("time", "10:35"),
    ("kind", "Delivery is delayed"),
    ("delivery", "2: 200 L of water at 11:00"),
    ("until", "13:00"),
  ])
  expect is_refused(tab, "Event 4: delivery 2 has been cancelled")
  tab.type("Night shift's beans (portions)", "1")
  expect is_refused(tab, "Night shift's beans: they take 80 g of dry beans")
  tab.press("escape")
  answer(tab, "Keep writing")
  expect rows(tab, "event") == 4
  tab.click("Cancel")
  answer(tab, "Discard")
  expect downloaded(tab, "Hatay") == hatay()
}

test "two events at one time can be put in the order that works" {
  set_time_limit(120s)
  tab = editing_hatay()
  tab.type(field("event-2", "time"), "10:00")
  add_event(tab, [
    ("time", "08:00"), ("kind", "People leave"), ("site", "Köprü"), ("figure", "150"),
  ])
  add_event(tab, [("time", "08:00"), ("site", "Köprü"), ("figure", "100")])
  expect is_refused(tab, "Event 4: Köprü would have -50 people")
  tab.focus(css("#entry-events li:last-of-type > button"))
  for key in ["space", "up", "space"] { tab.press(key) }
  tab.click("Save")
  tab.click(role(:button, "Hatay"))
  skip_to(tab, "08:00")
  expect tab.texts(css("#site-3 .name")) == ["Köprü · 50"]
}

test "events follow a site that's renamed, and go with a delivery after a warning" {
  tab = editing_hatay()
  tab.type(field("site-3", "name"), "Yeni Köprü")
  tab.click("Remove site 1")
  tab.click("Remove site 2")
  expect tab.has_text(css("dialog.confirm"), "Remove Yeni Köprü?")
  answer(tab, "Cancel")
  tab.click("Remove delivery 1")
  expect tab.is_visible("That also removes its 1 event.")
  answer(tab, "Remove")
  expect ["site", "delivery", "event"].map(it => rows(tab, it)) == [2, 2, 2]
  tab.click("Save")
  expect saved_titles(tab) == ["Hatay"]
  tab.click(role(:button, "Hatay"))
  skip_to(tab, "06:30")
  expect tab.texts(css(".name")) == ["Çarşı · 100", "Yeni Köprü · 100"]
  skip_to(tab, "10:30")
  expect tab.is_visible("The 11:00 delivery of 200 L of water is cancelled.")
}

test "editing and deleting a saved drill leave a rehearsal of it as it began" {
  set_time_limit(120s)
  tab = with_saved(hatay())
  tab.click(role(:button, "Hatay"))
  send_soup(tab)
  tab.click("New drill")
  tab.click("Edit Hatay")
  tab.type(field("site-1", "people"), "500")
  tab.click("Save")
  expect downloaded(tab, "Hatay").sites[0].people == 500
  tab.click("Delete Hatay")
  answer(tab, "Delete")
  tab.reload()
  expect tab.texts(css("#site-1 p")) == ["Liman · 200", "75 coming"]
  tab.click("Undo")
  expect card(tab, 1) == "Ready | Lentil soup | 150 portions | Serve by 08:50"
  skip_to(tab, "20:00")

  // 1,200 meals are needed, and the lentils make 400. With 500 at Liman, 1,700 would be missed.
  expect tab.texts(css("dd.advised"))[1] == "800 by following every proposal"
  tab.click("Rehearse this day again")
  expect clock(tab) == "06:00" and column(tab, "#shares", 2) == "200 | 100 | 0"
}

test "the largest form fits a phone, with its buttons in sight and no room for more rows" {
  set_time_limit(120s)
  tab = with_saved(largest())
  tab.resize(360, 740)
  expect not tab.overflows_horizontally(css("dialog"))
  tab.click("Edit {largest().title}")
  expect not tab.overflows_horizontally(css("dialog"))
  expect is_inside(tab.bounding_box("Save"), tab.bounding_box(css("dialog")))
  expect ["a site", "a delivery", "an event"].all(it => tab.is_disabled("Add {it}"))
}

test "the largest drill can be tried" {
  set_time_limit(120s)
  tab = with_saved(largest())
  tab.click("Edit {largest().title}")
  try_it(tab)
  missed = Rehearsal { scenario: :written(largest()) }.as_advised().kitchen.missed()
  expect verdict(tab).starts_with("{missed.with_commas()} meals would be missed")
}

test "no run of clicks breaks the form" {
  set_time_limit(480s)
  editing_hatay().run_random_steps(100)
}
