import test_tabs { css, open_tab }
import ../steps { follow_advice_until }

with test_tabs

test "starting batches takes their supplies from the stores" {
  tab = open_tab("/")
  expect tab.texts(css(".amount")) == ["800 L", "35.5 kg"]
  expect tab.is_visible("1,000 L due at 10:00")
  tab.click("Do all that's due")
  expect tab.texts(css(".amount")) == ["140 L", "23.8 kg"]
  expect tab.texts(css(".pantry dd"))
    == ["45 L", "35 kg", "30 kg", "27 kg", "40 kg", "90 kg", "100 kg"]
}

test "the meals still possible leave out the late tanker until it comes" {
  tab = open_tab("/")
  expect tab.texts(css(".figure")) == ["3,375 for 2,700 needed today"]
  follow_advice_until(tab, "10:40")
  expect tab.texts(css(".meals.short .figure")) == ["1,285 for 2,162 needed today"]

  // With the tanker, 1,030 liters would make 200 + 1,250 + 1,200 + 1,000 portions, and the last 87
  // would make 174 of lentil soup. That's 3,824 in all.
  expect tab.texts(css(".detail")) == [
    "600 under way, and 685 more by the thriftiest recipes before the water runs out. Deliveries would add 3,139.",
  ]
  expect tab.is_visible("1,000 L due at 15:30, 5 h 30 min late")
  expect tab.texts(css(".report.fresh p"))
    == ["The bridge is closed to heavy vehicles. The water is now due at 15:30."]
  follow_advice_until(tab, "15:30")
  expect tab.texts(css(".utility-water .amount")) == ["1,000 L"]
    and tab.count(css(".meals.short")) == 0
}
