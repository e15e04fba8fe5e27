import test_tabs { becomes_true, css, open_tab, role, wait }
import ../rules/drill_file
import ../rules/fixtures { hatay }
import ../rules/script { Script }
import ../steps { clock, column, open_file, saved_titles, send_soup, with_saved }

with test_tabs

test "choosing another drill warns of what's lost, and keeps the holding time" {
  tab = open_tab("/")
  tab.type("Holding time", "3 h")
  tab.click("Skip ahead")
  tab.click("New drill")
  expect tab.is_visible("The drill that's under way will be lost.")
  tab.click("Cancel")
  expect clock(tab) == "06:35"

  tab.click("New drill")
  tab.click(role(:button, "Aftershock"))
  expect clock(tab) == "06:00" and tab.value("Holding time") == "180"
  expect tab.texts(css("#site-1 .name")) == ["Stadyum · 365"]
}

test "an unscripted day is the same after a reload" {
  tab = open_tab("/")
  tab.click("New drill")
  tab.click(role(:button, "An unscripted day"))
  for _ in 0..5 { tab.click("Skip ahead") }
  before = tab.texts(css(".name, .report p"))
  tab.reload()
  expect tab.texts(css(".name, .report p")) == before
}

test "a drill that's downloaded plays the same in a fresh browser, and never replaces one" {
  first = with_saved(hatay())
  first.click("Download Hatay")
  expect becomes_true(5s, () => first.downloads().size == 1)
  file = first.downloads()[0]
  expect file.name == "Hatay.json"

  tab = open_tab("/", browser: "fresh")
  tab.click("New drill")
  expect saved_titles(tab).is_empty()
  open_file(tab, file.name, file.body)
  tab.click(role(:button, "Hatay"))
  send_soup(tab)
  expect column(tab, "#shares", 3) == "75 | 38 | 37"
  tab.click("New drill")
  open_file(tab, file.name, file.body)
  expect saved_titles(tab) == ["Hatay", "Hatay"]
  tab.reload()
  tab.click("New drill")
  expect becomes_true(5s, () => saved_titles(tab) == ["Hatay", "Hatay"])
}

test "a bad file is refused with a reason, and leaves the list and the rehearsal alone" {
  tab = with_saved(hatay())
  tab.click(role(:button, "Hatay"))
  send_soup(tab)
  tab.click("New drill")
  edited = drill_file.write(hatay()).replace(`"drive": 40`, `"drive": 12`)
  files: [(Str, List<u8>, Str)] = [
    ("empty.json", [], "It's empty."),
    ("tent.png", [0x89, 'P', 'N', 'G'], "It isn't text, so it isn't a drill."),
    ("film.mp4", List.filled(1_000_001, u8(0)), "It's too large to be a drill."),
    ("Hatay.json", edited.bytes, "Site 1: the drive must be 5 to 180 minutes, in steps of five."),
  ]
  for (name, bytes, why) in files {
    open_file(tab, name, bytes)
    expect tab.texts(css(".alert.danger")) == ["{name} wasn't opened. {why}"]
  }

  expect saved_titles(tab) == ["Hatay"]
  tab.click("Cancel")
  expect clock(tab) == "06:50" and column(tab, "#shares", 3) == "75 | 38 | 37"
}

test "a drill is deleted only once that's confirmed" {
  tab = with_saved(hatay())
  tab.click("Delete Hatay")
  tab.click(css("dialog.confirm button", text: "Cancel"))
  expect saved_titles(tab) == ["Hatay"]
  tab.click("Delete Hatay")
  tab.click(css("dialog.confirm button", text: "Delete"))
  expect saved_titles(tab).is_empty()
}

test "a saved drill that breaks the rules isn't offered, and doesn't cost the others" {
  tab = with_saved(hatay())
  tab.store_file(
    "drills/bad",
    drill_file.write(hatay()).replace(`"people": 200`, `"people": 2001`).bytes,
  )
  tab.reload()
  tab.click("New drill")
  expect becomes_true(5s, () => tab.is_visible("Delete it"))
  expect saved_titles(tab) == ["Hatay"]
  tab.click("Delete it")
  tab.click(css("dialog.confirm button", text: "Delete"))
  expect saved_titles(tab) == ["Hatay"] and not tab.is_visible("Delete it")
}

test "two tabs that each add a drill keep both" {
  first = open_tab("/")
  second = open_tab("/")
  for tab in [first, second] { tab.click("New drill") }
  open_file(first, "a.json", drill_file.write(hatay()))
  wait(10ms)
  open_file(second, "b.json", drill_file.write(Script { ..hatay(), title: "Antakya" }))
  for tab in [first, second] {
    expect becomes_true(5s, () => saved_titles(tab) == ["Hatay", "Antakya"])
  }
}
