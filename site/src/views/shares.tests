import test_tabs { css, open_tab }
import ../steps { card, column, cook_two_soups, follow_advice_until }

with test_tabs

test "a short lunch is forecast by headcount, and is then sent just as forecast" {
  tab = open_tab("/")
  follow_advice_until(tab, "10:40")
  expect tab.texts(css(".summary"))
    == ["With the proposed batches, there's food for 985 of 1,081 people."]

  // The exact shares are 326.2, 198.6, 272.4, 110.3 and 77.5. Pazar gets the last portion, since
  // it's worse off with it, at 91.3%, than Tepeköy would be, at 91.8%.
  expect column(tab, "#shares", 2) == "358 | 218 | 299 | 121 | 85"
  expect column(tab, "#shares", 3) == "0 | 0 | 0 | 0 | 0"
  expect column(tab, "#shares", 4) == "326 | 199 | 273 | 110 | 77"
  expect column(tab, "#shares", 5) == "32 | 19 | 26 | 11 | 8"
  expect column(tab, "#shares", 6) == "91% | 91% | 91% | 90% | 90%"

  follow_advice_until(tab, "11:45")
  expect column(tab, "#shares", 3) == "326 | 199 | 273 | 110 | 77"
  expect card(tab, 1) == "Empty | There's too little water to cook with."
}

test "doing all that's due sends the oldest food first, which keeps the shares even" {
  tab = open_tab("/")
  cook_two_soups(tab)
  tab.click("Do all that's due")

  // The exact shares of 250 are 94.6, 57.6, 43.3, 32.0 and 22.5.
  expect column(tab, "#shares", 3) == "95 | 58 | 43 | 32 | 22"
}
