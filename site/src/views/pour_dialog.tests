import test_tabs { BrowserTab, css, open_tab, wait }
import ../steps { are_apart, card, clock, column, cook, cook_two_soups, is_inside, pour, skip_to }

with test_tabs

// Starts lentil soup in the first few cauldrons, at 06:00.
fn with_soups(sizes: [Int]) -> BrowserTab {
  tab = open_tab("/")
  for i, portions in sizes { cook(tab, i + 1, "Lentil soup", portions) }
  tab
}

// The numbers of the cards that offer to pour.
fn offering(tab: BrowserTab) -> List<Int> {
  [1, 2, 3, 4, 5, 6].filter(number => tab.is_visible("Pour into… from cauldron {number}"))
}

fn listed(tab: BrowserTab, number: Int) -> Text {
  tab.click("Pour into… from cauldron {number}")
  lines = tab.texts(css("dialog .choice > *")).join(" | ")
  tab.click("Cancel")
  lines
}

fn soup(portions: Int) -> Text { "Ready | Lentil soup | {portions} portions | Serve by 08:50" }

test "pouring frees the first cauldron, and the second is sent as one batch" {
  tab = with_soups([100, 150])
  skip_to(tab, "06:50")
  expect listed(tab, 1) == "Cauldron 2 | Would hold 250 portions, to be served by 08:50"
  pour(tab, 1, 2)
  expect card(tab, 1).starts_with("Proposed") and card(tab, 2) == soup(250)
  expect tab.count(css("dialog")) == 0 and tab.is_focused(css("#cauldron-1"))
  expect tab.texts(css(".utility-water .amount")) == ["675 L"]
  expect tab.texts(css(".figure strong")) == ["3,312"]
  tab.click("Send cauldron 2")
  tab.click("Send 250 portions")
  expect column(tab, "#shares", 3) == "95 | 58 | 43 | 32 | 22"
}

test "two halves can be poured either way" {
  (from, into) = each((1, 2), (2, 1))
  tab = with_soups([150, 150])
  skip_to(tab, "06:50")
  pour(tab, from, into)
  expect card(tab, into) == soup(300) and offering(tab).is_empty()
}

test "no card offers to pour what would be one portion too many" {
  tab = with_soups([150, 151])
  skip_to(tab, "06:50")
  expect card(tab, 2) == soup(151) and offering(tab).is_empty()
}

test "no card offers to pour food that's on the burner, or into it" {
  tab = with_soups([100, 150])
  skip_to(tab, "06:35")
  expect offering(tab).is_empty()
  cook(tab, 3, "Lentil soup", 50)
  skip_to(tab, "06:50")
  expect offering(tab) == [1, 2] and not listed(tab, 1).contains("Cauldron 3")
}

test "no card offers to pour one dish into another" {
  tab = open_tab("/")
  cook(tab, 1, "Bulgur pilaf", 100)
  cook(tab, 2, "Tarhana soup", 100)
  skip_to(tab, "06:35")
  expect tab.count(css("article .ready")) == 2 and offering(tab).is_empty()
}

test "a reload keeps two pours, and Undo takes them back in turn" {
  tab = with_soups([100, 150, 50])
  skip_to(tab, "06:50")
  expect listed(tab, 1)
    == "Cauldron 2 | Would hold 250 portions, to be served by 08:50 | "
      + "Cauldron 3 | Would hold 150 portions, to be served by 08:50"
  pour(tab, 1, 2)
  pour(tab, 2, 3)
  tab.reload()
  expect card(tab, 3) == soup(300) and [1, 2].all(it => tab.is_visible("Choose for cauldron {it}"))
  tab.click("Undo")
  expect tab.is_visible("Choose for cauldron 1")
  expect [2, 3].map(it => card(tab, it)) == [250, 50].map(soup)
  tab.click("Undo")
  expect [1, 2, 3].map(it => card(tab, it)) == [100, 150, 50].map(soup)
}

test "what's left after sending can be poured, and its cauldron used at once" {
  tab = open_tab("/")
  for i, portions in [300, 300, 300, 100, 100] { cook(tab, i + 1, "Bulgur pilaf", portions) }
  skip_to(tab, "06:35")
  for i, portions in [300, 300, 300, 46] {
    tab.click("Send cauldron {i + 1}")
    tab.click("Send {portions} portions")
  }

  expect card(tab, 4) == "Ready | Bulgur pilaf | 54 portions | Serve by 08:30"
  pour(tab, 4, 5)
  expect card(tab, 5) == "Ready | Bulgur pilaf | 154 portions | Serve by 08:30"
  expect not tab.has_text(css(".reports"), "Thrown out")
  cook(tab, 4, "Tarhana soup", 100)
  expect card(tab, 4) == "Cooking | Tarhana soup | 100 portions | Ready at 07:05"
}

test "doing all that's due sends each cauldron as it is, and pours none" {
  tab = with_soups([100, 150])
  skip_to(tab, "06:50")
  tab.click("Do all that's due")
  expect tab.stored(:local, "rehearsal")?.contains("pour") == false
  expect column(tab, "#shares", 3) == "95 | 58 | 43 | 32 | 22"
}

test "the list warns that newer food will keep only as long as the older, either way round" {
  (from, into) = each((1, 2), (2, 1))
  tab = open_tab("/")
  cook_two_soups(tab)
  expect listed(tab, from)
    == "Cauldron {into} | Would hold 250 portions, to be served by 07:50 | "
      + "The newer batch, of 100, would otherwise keep until 08:25"
  pour(tab, from, into)
  expect card(tab, into) == "Near its limit | Lentil soup | 250 portions | Serve by 07:50"
}

test "the clock stops while the list is open" {
  tab = with_soups([100, 150])
  skip_to(tab, "06:50")
  tab.click("Run")
  tab.click("Pour into… from cauldron 1")
  wait(5s)
  expect clock(tab) == "06:50"
}

test "two tabs can't both pour into the room that one cauldron has" {
  first = with_soups([160, 160, 100])
  skip_to(first, "06:50")
  second = open_tab("/")
  first.click("Pour into… from cauldron 1")
  pour(second, 2, 3)
  expect first.is_visible("No cauldron can take it any longer.")
  expect first.count(css("dialog .choice")) == 0
  first.click("Cancel")
  expect card(first, 1) == soup(160) and card(first, 3) == soup(260)
}

test "a card's three buttons, and the longest list, fit a phone" {
  set_time_limit(120s)
  tab = open_tab("/")
  tab.click("Throw out cauldron 6")
  for number in 1..=6 { cook(tab, number, "Lentil soup", 50) }
  skip_to(tab, "06:50")
  for width in [1280, 1070, 360, 320] {
    tab.resize(width, 740)
    buttons = tab.bounding_boxes(css("#cauldron-1 footer button"))
    expect buttons.size == 3 and are_apart(buttons)
    expect buttons.all(it => is_inside(it, tab.bounding_box(css("#cauldron-1"))))
    expect not tab.overflows_horizontally(css("html"))
  }

  tab.click("Pour into… from cauldron 1")
  expect tab.count(css("dialog .choice")) == 5 and not tab.overflows_horizontally(css("dialog"))
}
