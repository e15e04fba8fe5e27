import test_tabs { BrowserTab, css, open_tab, role, wait }
import ../rules/fixtures { one_site }
import ../steps { card, clock, follow_advice_until, open_drill }

with test_tabs

test "a batch of one's own shows what it takes and what it gains" {
  tab = open_tab("/")
  tab.click("Choose for cauldron 5")
  tab.click(role(:radio, "Rice pilaf"))
  tab.type("Portions", "150")
  expect tab.texts(css(".needs strong")) == ["60 L", "1 kg", "1.5 L", "13.5 kg"]

  // 800 liters make 200 of canned beans, 1,250 of bulgur, 1,200 of tarhana and 425 of rice.
  expect tab.texts(css(".effects p")) == [
    "This would feed 150 more at breakfast.",
    "Meals still possible: 3,375 now, 3,375 afterward.",
  ]

  // Beans take 105 liters, which would have made 263 portions of that rice.
  tab.click(role(:radio, "Bean stew"))
  expect tab.texts(css(".effects p"))
    == ["This would feed 150 more at dinner.", "Meals still possible: 3,375 now, 3,262 afterward."]
  tab.click("Put to soak")
  expect card(tab, 5).starts_with("Soaking | Bean stew | 150 portions | Soaking until 14:00")
}

fn effects_of(tab: BrowserTab, number: Int, recipe: Str, portions: Int) -> List<Text> {
  tab.click("Choose for cauldron {number}")
  tab.click(role(:radio, recipe))
  tab.type("Portions", "{portions}")
  tab.texts(css(".effects p"))
}

test "a batch that frees the beans for dinner isn't said to feed more at lunch" {
  tab = open_drill(one_site(310, 10, [(:dry_beans, 24), (:rice, 28)], beans: 300), now: 9 * 60 + 45)
  expect effects_of(tab, 1, "Rice pilaf", 300)[0]
    == "This would feed 10 more at lunch, with 290 to spare."
  tab.click("Start cooking")
  expect effects_of(tab, 2, "Rice pilaf", 10) == [
    "This wouldn't add to the number who eat lunch. It would free other food to feed 300 more at dinner.",
    "Meals still possible: 611 now, 611 afterward.",
  ]
}

test "what a batch feeds is told apart from what it frees" {
  tab = open_drill(one_site(250, 10, [(:dry_beans, 24), (:rice, 28)], beans: 200), now: 9 * 60 + 45)
  expect effects_of(tab, 1, "Rice pilaf", 300)[0]
    == "This would feed 50 more at lunch, with 50 to spare. It would free other food to feed 200 more at dinner."
}

test "a batch that would keep for two sittings has a number for each" {
  tab = open_drill(one_site(140, 10, [(:bulgur, 48)]), now: 8 * 60 + 5)
  tab.type("Holding time", "4 h")
  expect effects_of(tab, 1, "Bulgur pilaf", 300)[0]
    == "This would feed 140 more at breakfast and 140 more at lunch, with 20 to spare."
  tab.click("Start cooking")
  expect effects_of(tab, 2, "Bulgur pilaf", 300)[0]
    == "As things stand, this would feed nobody more within its holding time."
}

test "a batch that isn't a whole number of portions that fit can't be started" {
  tab = open_tab("/")
  tab.click("Choose for cauldron 5")
  for typed in ["", "0", "301", "2.5", "-4", "lots"] {
    tab.type("Portions", typed)
    tab.press("enter")
    expect tab.is_disabled("Start cooking")
    expect tab.is_visible("A cauldron takes 1 to 300 whole portions.")
  }

  tab.press("escape")
  expect card(tab, 5) == "Empty | It isn't needed for breakfast."
}

test "a batch that there's too little water for can't be started" {
  tab = open_tab("/")
  follow_advice_until(tab, "09:00")
  tab.click("Choose for cauldron 1")
  tab.click(role(:radio, "Lentil soup"))
  tab.type("Portions", "235")
  expect tab.is_disabled("Start cooking") and tab.is_visible("500 mL short")
  tab.type("Portions", "234")
  expect not tab.is_disabled("Start cooking")
  expect tab.is_visible("As things stand, this would feed nobody more within its holding time.")
}

test "the clock waits while a batch is being chosen" {
  tab = open_tab("/")
  tab.click("Run")
  tab.click("Choose for cauldron 1")
  wait(5s)
  tab.click("Cancel")
  expect clock(tab) == "06:00"
}
