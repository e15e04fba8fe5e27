import test_tabs { BrowserTab, css, open_tab }
import ../rules/clock { Sitting, at }
import ../rules/fixtures { one_site }
import ../rules/words
import ../steps { card, cook, follow_advice_until, open_drill, skip_to }

with test_tabs

test "a proposal for lunch says that it would spoil if it were started at nine" {
  tab = open_tab("/")
  follow_advice_until(tab, "09:00")
  proposal = card(tab, 1)
  tab.click("Start cauldron 1")
  skip_to(tab, "12:30")
  expect tab.is_visible("Thrown out: 216 portions past the holding time.")
  expect proposal.contains("Cooked now, it would spoil before lunch")
}

test "a card warns just when its Start or Light would spoil the food before its sitting" {
  set_time_limit(120s)
  holding = each(60, 120, 180)
  tab = open_tab("/")
  tab.type("Holding time", words.span(holding))
  stops: [(Str, Sitting)] = [
    ("06:00", :breakfast), ("09:00", :lunch), ("10:40", :lunch), ("14:00", :dinner),
    ("15:50", :dinner),
  ]
  for (time, sitting) in stops {
    follow_advice_until(tab, time)
    for number in 1..=6 {
      before = card(tab, number)
      if before.starts_with("Empty") or not before.contains("for {sitting.name}") { continue }
      verb = if before.starts_with("Soaked") { "Light" } else { "Start" }
      tab.click("{verb} cauldron {number}")
      ready_at = card(tab, number).cut_text("Ready at ").1 else panic("it isn't cooking")
      expect before.contains("would spoil") == (ready_at < words.time(sitting.opens - holding))
      tab.click("Undo")
    }
  }
}

// The water, gas, oil and dry beans.
fn amounts(tab: BrowserTab) -> List<Text> {
  pantry = tab.texts(css(".pantry dd"))
  tab.texts(css(".amount")) + [pantry[0], pantry[3]]
}

test "soaking beans can be thrown out, which a reload keeps and Undo takes back" {
  tab = open_tab("/")
  tab.click("Throw out cauldron 6")
  expect amounts(tab) == ["800 L", "40 kg", "60 L", "51 kg"]
  tab.reload()
  expect amounts(tab) == ["800 L", "40 kg", "60 L", "51 kg"]
  cook(tab, 6, "Tarhana soup", 100)
  expect card(tab, 6) == "Cooking | Tarhana soup | 100 portions | Ready at 06:30"
  expect not tab.is_visible("Throw out cauldron 6")
  for _ in 0..2 { tab.click("Undo") }
  expect card(tab, 6).starts_with("Soaking | Bean stew | 300 portions | Soaking until 09:00")
  expect amounts(tab) == ["800 L", "35.5 kg", "57 L", "51 kg"]
}

test "with nothing but dry beans, they're proposed for dinner, and the other cards say what's left" {
  tab = open_drill(one_site(400, 80, [(:dry_beans, 100)]))
  expect card(tab, 1) == "Proposed | Bean stew | 300 portions for dinner | Must soak for 8 h first"
  expect card(tab, 2) == "Proposed | Bean stew | 100 portions for dinner | Must soak for 8 h first"
  for number in 3..=6 {
    expect card(tab, number)
      == "Empty | Only dry beans are left, and they can't be ready for breakfast."
  }
}

fn cards(tab: BrowserTab) -> List<Text> { List.filled_by(6, i => card(tab, i + 1)) }

fn empty_cards(count: Int, why: Str) -> List<Text> { List.filled(count, "Empty | {why}") }

test "the cards name the supply that's lacking" {
  tab = open_drill(one_site(100, 10, [(:lentils, 20), (:oil, 0)]))
  expect cards(tab) == empty_cards(6, "There's too little oil to cook with.")
}

test "the cards and the panel both say when it's too late to cook for a sitting" {
  tab = open_drill(one_site(100, 10, [(:lentils, 20)]), now: at(8, 25))
  expect cards(tab) == empty_cards(6, "No new batch could be served in time.")
  expect tab.texts(css(".meals.short .figure")) == ["400 for 300 needed today"]
  expect tab.is_visible("100 people can't be reached in time for breakfast.")
}

test "the other cards say that the proposals take all that's left, and then that nothing is" {
  tab = open_drill(one_site(400, 80, [(:dry_beans, 32)]))
  expect card(tab, 1) == "Proposed | Bean stew | 300 portions for dinner | Must soak for 8 h first"
  expect card(tab, 2) == "Proposed | Bean stew | 100 portions for dinner | Must soak for 8 h first"
  expect cards(tab)[2..] == empty_cards(4, "The proposals take all that's left.")
  tab.click("Do all that's due")
  expect cards(tab)[2..] == empty_cards(4, "There's nothing left to cook.")
}
