import test_tabs { css, open_tab }
import ../steps { card, column, cook, cook_two_soups, run_to, skip_to }

with test_tabs

test "a cauldron is divided by headcount, and the next one counts it" {
  tab = open_tab("/")
  tab.click("Do all that's due")
  skip_to(tab, "06:50")
  tab.click("Send cauldron 1")

  // The exact shares of 300 are 113.5, 69.1, 52.0, 38.4 and 27.0.
  expect column(tab, "dialog", 2) == "358 | 218 | 164 | 121 | 85"
  expect column(tab, "dialog", 4) == "114 | 69 | 52 | 38 | 27"
  expect column(tab, "dialog", 5) == "3 | 2 | 2 | 1 | 1"
  expect column(tab, "dialog", 6) == "07:00 | 07:05 | 07:10 | 07:15 | 07:25"
  tab.click("Send 300 portions")
  tab.click("Send cauldron 2")
  expect column(tab, "dialog", 3) == "114 | 69 | 52 | 38 | 27"
  expect column(tab, "dialog", 4) == "113 | 69 | 52 | 39 | 27"
}

test "food near its limit goes only as far as it will keep" {
  tab = open_tab("/")
  tab.click("Start cauldron 1")
  skip_to(tab, "08:20")
  tab.click("Send cauldron 1")
  expect column(tab, "dialog", 4) == "125 | 76 | 57 | 42 | 0"
  expect column(tab, "dialog", 6).ends_with("08:45 | Wouldn't keep")
  tab.click("Cancel")
  skip_to(tab, "08:45")
  tab.click("Send cauldron 1")
  expect column(tab, "dialog", 6).starts_with("Wouldn't keep | After breakfast")
  expect tab.is_disabled("Send 0 portions")
}

test "what nobody needs stays in the cauldron" {
  tab = open_tab("/")
  for number in 1..=4 { cook(tab, number, "Tarhana soup", 300) }
  skip_to(tab, "06:30")
  for number in 1..=3 {
    tab.click("Send cauldron {number}")
    tab.click("Send 300 portions")
  }

  skip_to(tab, "06:35")
  tab.click("Send cauldron 4")
  expect tab.is_visible("That leaves 254 portions in the cauldron, for anyone who comes late.")
  tab.click("Send 46 portions")
  expect card(tab, 4) == "Ready | Tarhana soup | 254 portions | Serve by 08:30"
}

test "a cauldron isn't due to be sent if those before it will feed everyone" {
  tab = open_tab("/")
  for number in 1..=4 { cook(tab, number, "Tarhana soup", 300) }
  tab.click("Soak cauldron 5")
  skip_to(tab, "06:30")
  expect tab.is_visible("3 jobs are due now.")
  tab.click("Do all that's due")
  expect tab.count(css(".toast")) == 0
}

test "newer food can't be sent ahead of food that won't keep as far" {
  tab = open_tab("/")
  cook_two_soups(tab)
  tab.click("Send cauldron 1")
  expect tab.texts(css("dialog .warning")).join("").starts_with("Cauldron 2 is older")
  expect tab.is_disabled("Send 100 portions") and tab.count(css(".outcome")) == 0
  tab.click("Cancel")
  tab.click("Send cauldron 2")
  expect tab.count(css("dialog .warning")) == 0
  tab.click("Send 150 portions")
  tab.click("Send cauldron 1")
  expect tab.count(css("dialog .warning")) == 0 and not tab.is_disabled("Send 100 portions")
}

test "the far sites get more of a cauldron if the next one won't reach them" {
  set_time_limit(120s)
  tab = open_tab("/")
  cook(tab, 1, "Lentil soup", 300)
  skip_to(tab, "07:30")
  run_to(tab, "08:10")
  cook(tab, 2, "Tarhana soup", 300)
  tab.click("Send cauldron 1")
  expect column(tab, "dialog", 4) == "40 | 25 | 104 | 77 | 54"
  expect tab.texts(css(".reliance")) == [
    "These shares rely on cauldron 2, which won't reach as far. The near sites fall behind if it's never sent.",
  ]
  tab.click("Send 300 portions")
  run_to(tab, "08:40")
  tab.click("Send cauldron 2")
  expect column(tab, "dialog", 4) == "187 | 113 | 0 | 0 | 0" and tab.count(css(".reliance")) == 0
  tab.click("Send 300 portions")
  skip_to(tab, "20:00")
  expect column(tab, "#debrief", 2) == "227 of 358 | 138 of 218 | 104 of 164 | 77 of 121 | 54 of 85"
}

test "every cauldron that the shares rely on is named, but no proposal" {
  set_time_limit(120s)
  tab = open_tab("/")
  cook(tab, 1, "Lentil soup", 300)
  skip_to(tab, "07:30")
  run_to(tab, "08:10")
  tab.click("Send cauldron 1")
  expect column(tab, "dialog", 4) == "114 | 69 | 52 | 38 | 27" and tab.count(css(".reliance")) == 0
  tab.click("Cancel")

  // The rice won't be ready in time for any site.
  cook(tab, 2, "Canned beans", 100)
  cook(tab, 3, "Rice pilaf", 100)
  cook(tab, 4, "Tarhana soup", 100)
  tab.click("Send cauldron 1")
  expect tab.texts(css(".reliance")) == [
    "These shares rely on cauldron 2 and cauldron 4, which won't reach as far. The near sites fall behind if those are never sent.",
  ]
}
