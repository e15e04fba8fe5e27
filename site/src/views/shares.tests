import test_tabs { css, open_tab }
import ../steps { card, column, cook, cook_two_soups, follow_advice_until, pour, run_to, skip_to }

with test_tabs

test "a short lunch is forecast by headcount, and is then sent just as forecast" {
  tab = open_tab("/")
  follow_advice_until(tab, "10:40")
  expect tab.texts(css(".summary"))
    == ["With the proposed batches, there's food for 985 of 1,081 people."]

  // The exact shares are 326.2, 198.6, 272.4, 110.3 and 77.5. Pazar gets the last portion, since
  // it's worse off with it, at 91.3%, than Tepeköy would be, at 91.8%.
  expect column(tab, "#shares", 2) == "358 | 218 | 299 | 121 | 85"
  expect column(tab, "#shares", 3) == "0 | 0 | 0 | 0 | 0"
  expect column(tab, "#shares", 4) == "326 | 199 | 273 | 110 | 77"
  expect column(tab, "#shares", 5) == "32 | 19 | 26 | 11 | 8"
  expect column(tab, "#shares", 6) == "91% | 91% | 91% | 90% | 90%"

  follow_advice_until(tab, "11:45")
  expect column(tab, "#shares", 3) == "326 | 199 | 273 | 110 | 77"
  expect card(tab, 1) == "Empty | There's too little water to cook with."
}

test "doing all that's due sends the oldest food first, which keeps the shares even" {
  tab = open_tab("/")
  cook_two_soups(tab)
  tab.click("Do all that's due")

  // The exact shares of 250 are 94.6, 57.6, 43.3, 32.0 and 22.5.
  expect column(tab, "#shares", 3) == "95 | 58 | 43 | 32 | 22"
}

test "the forecast follows a pour that leaves the newer soup too old for the far sites" {
  tab = open_tab("/")
  cook_two_soups(tab)
  pour(tab, 2, 1)
  forecast = column(tab, "#shares", 4)
  tab.click("Do all that's due")

  // The exact shares of 250 among the nearest three are 120.9, 73.6 and 55.4.
  expect column(tab, "#shares", 3) == "121 | 74 | 55 | 0 | 0"
  follow_advice_until(tab, "08:45")
  expect column(tab, "#shares", 3) == forecast
}

test "food that will spoil on the road isn't shown anywhere as a site's share" {
  tab = open_tab("/")
  for number in 1..=3 { cook(tab, number, "Tarhana soup", 300) }
  skip_to(tab, "07:30")
  for number in 1..=2 {
    tab.click("Send cauldron {number}")
    tab.click("Send 300 portions")
  }

  expect column(tab, "#shares", 3) == "227 | 138 | 104 | 77 | 54"
  expect tab.count(css("#site-5 .coming")) == 1

  // The soup is now good until 08:00, and gets to Tepeköy at 08:05.
  tab.type("Holding time", "1 h 30 min")
  expect column(tab, "#shares", 3) == "227 | 138 | 104 | 77 | 0"
  expect tab.count(css("#site-5 .coming")) == 0
  tab.click("Send cauldron 3")
  expect column(tab, "dialog", 3) == "227 | 138 | 104 | 77 | 0"
}

test "doing all that's due sends before it cooks, as the forecast expects" {
  set_time_limit(120s)
  tab = open_tab("/")
  cook(tab, 1, "Lentil soup", 300)
  skip_to(tab, "07:30")
  run_to(tab, "08:10")

  // What's proposed will be in time for only the nearest three sites.
  expect column(tab, "#shares", 4) == "358 | 218 | 164 | 38 | 27"
  tab.click("Do all that's due")
  expect column(tab, "#shares", 3) == "114 | 69 | 52 | 38 | 27"
  follow_advice_until(tab, "08:45")
  expect column(tab, "#shares", 3) == "358 | 218 | 164 | 38 | 27"
}
