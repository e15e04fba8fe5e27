import test_tabs { open_tab }
import ../steps { card, follow_advice_until, skip_to }

with test_tabs

test "a proposal for lunch says that it would spoil if it were started at nine" {
  tab = open_tab("/")
  follow_advice_until(tab, "09:00")
  proposal = card(tab, 1)
  tab.click("Start cauldron 1")
  skip_to(tab, "12:30")
  expect tab.is_visible("Thrown out: 216 portions past the holding time.")
  expect proposal.contains("Cooked now, it would spoil before lunch")
}
