import test_tabs { css, open_tab, role, wait }
import ../steps { card, clock, follow_advice_until }

with test_tabs

test "a batch of one's own shows what it takes and what it gains" {
  tab = open_tab("/")
  tab.click("Choose for cauldron 5")
  tab.click(role(:radio, "Rice pilaf"))
  tab.type("Portions", "150")
  expect tab.texts(css(".needs strong")) == ["60 L", "1 kg", "1.5 L", "13.5 kg"]

  // 800 liters make 200 of canned beans, 1,250 of bulgur, 1,200 of tarhana and 425 of rice.
  expect tab.texts(css(".effects p")) == [
    "This would feed 150 more at breakfast.",
    "Meals still possible: 3,375 now, 3,375 afterward.",
  ]

  // Beans take 105 liters, which would have made 263 portions of that rice.
  tab.click(role(:radio, "Bean stew"))
  expect tab.texts(css(".effects p"))
    == ["This would feed 150 more at dinner.", "Meals still possible: 3,375 now, 3,262 afterward."]
  tab.click("Put to soak")
  expect card(tab, 5).starts_with("Soaking | Bean stew | 150 portions | Soaking until 14:00")
}

test "a batch that isn't a whole number of portions that fit can't be started" {
  tab = open_tab("/")
  tab.click("Choose for cauldron 5")
  for typed in ["", "0", "301", "2.5", "-4", "lots"] {
    tab.type("Portions", typed)
    tab.press("enter")
    expect tab.is_disabled("Start cooking")
    expect tab.is_visible("A cauldron takes 1 to 300 whole portions.")
  }

  tab.press("escape")
  expect card(tab, 5) == "Empty | It isn't needed for breakfast."
}

test "a batch that there's too little water for can't be started" {
  tab = open_tab("/")
  follow_advice_until(tab, "09:00")
  tab.click("Choose for cauldron 1")
  tab.click(role(:radio, "Lentil soup"))
  tab.type("Portions", "235")
  expect tab.is_disabled("Start cooking") and tab.is_visible("500 mL short")
  tab.type("Portions", "234")
  expect not tab.is_disabled("Start cooking")
  expect tab.is_visible("As things stand, this would feed nobody more within its holding time.")
}

test "the clock waits while a batch is being chosen" {
  tab = open_tab("/")
  tab.click("Run")
  tab.click("Choose for cauldron 1")
  wait(5s)
  tab.click("Cancel")
  expect clock(tab) == "06:00"
}
