// What the page tests have in common.
import json
import test_tabs { BoundingBox, BrowserTab, becomes_true, css, open_tab, role, wait }
import ./rules/clock { Minute, day_starts }
import ./rules/drill_file
import ./rules/rehearsal { Rehearsal }
import ./rules/script { Script }

// A tab that finds this rehearsal in the browser's storage.
pub fn open_rehearsal(rehearsal: Rehearsal) -> BrowserTab {
  tab = open_tab("/")
  tab.store(:local, "rehearsal", json.encode(rehearsal))
  tab
}

// A rehearsal of this drill, with no moves.
pub fn open_drill(script: Script, now: Minute = day_starts) -> BrowserTab {
  open_rehearsal(Rehearsal { scenario: :written(script), now })
}

pub fn clock(tab: BrowserTab) -> Text { tab.texts(css(".clock time")).join("") }

// What a cauldron's card says, from its badge down.
pub fn card(tab: BrowserTab, number: Int) -> Text {
  id = "#cauldron-{number}"
  tab.texts(css("{id} .badge, {id} h3, {id} p")).join(" | ")
}

// Does all that's advised before `time`, which has to be one that the clock stops at.
pub fn follow_advice_until(tab: BrowserTab, time: Str) {
  while clock(tab) < time {
    tab.click(if tab.is_disabled("Do all that's due") { "Skip ahead" } else { "Do all that's due" })
  }

  expect clock(tab) == time
}

pub fn skip_to(tab: BrowserTab, time: Str) {
  while clock(tab) < time { tab.click("Skip ahead") }
  expect clock(tab) == time
}

// Runs the clock to a time that it wouldn't stop at by itself.
pub fn run_to(tab: BrowserTab, time: Str) {
  while clock(tab) < time {
    if tab.is_visible(role(:button, "Run")) { tab.click("Run") }
    wait(200ms)
  }

  if tab.is_visible(role(:button, "Pause")) { tab.click("Pause") }
  expect clock(tab) == time
}

// The cells of one column of a table, counting from 1.
pub fn column(tab: BrowserTab, table: Str, number: Int) -> Text {
  tab.texts(css("{table} tbody tr > :nth-child({number})")).join(" | ")
}

pub fn cook(tab: BrowserTab, number: Int, recipe: Str, portions: Int) {
  tab.click("Choose for cauldron {number}")
  tab.click(role(:radio, recipe))
  tab.type("Portions", "{portions}")
  tab.click("Start cooking")
}

pub fn pour(tab: BrowserTab, from: Int, into: Int) {
  tab.click("Pour into… from cauldron {from}")
  tab.click(css("dialog .choice strong", text: "Cauldron {into}"))
}

// Stops at 07:30, when the soup in cauldron 2 will keep as far as the nearest three sites, and the
// newer soup in cauldron 1 to all five.
pub fn cook_two_soups(tab: BrowserTab) {
  tab.type("Holding time", "1 h")
  cook(tab, 2, "Lentil soup", 150)
  skip_to(tab, "06:35")
  cook(tab, 1, "Lentil soup", 100)
  skip_to(tab, "07:30")
}

pub fn are_apart(boxes: [BoundingBox]) -> Bool {
  boxes.all(box => boxes.count(other => other.overlaps(box)) == 1)
}

pub fn is_inside(box: BoundingBox, frame: BoundingBox) -> Bool {
  frame.x <= box.x
    and box.x + box.width <= frame.x + frame.width
    and frame.y <= box.y
    and box.y + box.height <= frame.y + frame.height
}

// The list of drills has to be open.
pub fn open_file(tab: BrowserTab, name: Str, bytes: [u8]) {
  tab.add_file(name, "application/octet-stream", bytes)
  tab.type(css("input[type=file]"), name)
  expect becomes_true(5s, () => tab.count(css("[role=alert].alert")) == 1)
}

// A tab with its list of drills open, and this one saved.
pub fn with_saved(script: Script) -> BrowserTab {
  tab = open_tab("/")
  tab.click("New drill")
  open_file(tab, "drill.json", drill_file.write(script))
  tab
}

pub fn saved_titles(tab: BrowserTab) -> List<Text> { tab.texts(css(".saved strong")) }

// Starts 150 portions of soup at 06:00, and sends them at 06:50.
pub fn send_soup(tab: BrowserTab) {
  cook(tab, 1, "Lentil soup", 150)
  skip_to(tab, "06:50")
  tab.click("Send cauldron 1")
  tab.click("Send 150 portions")
}
