import test_tabs { BrowserTab, css, open_tab, role }
import ../rules/clock { at }
import ../rules/fixtures { hatay, one_site }
import ../rules/rehearsal { Rehearsal, Turn }
import ../steps { cook, follow_advice_until, open_drill, open_rehearsal, run_to, skip_to }

with test_tabs

test "starting batches takes their supplies from the stores" {
  tab = open_tab("/")
  expect tab.texts(css(".amount")) == ["800 L", "35.5 kg"]
  expect tab.is_visible("1,000 L due at 10:00")
  tab.click("Do all that's due")
  expect tab.texts(css(".amount")) == ["140 L", "23.8 kg"]
  expect tab.texts(css(".pantry dd"))
    == ["45 L", "35 kg", "30 kg", "27 kg", "40 kg", "90 kg", "100 kg"]
}

test "the meals still possible leave out the late tanker until it comes" {
  tab = open_tab("/")
  expect tab.texts(css(".figure")) == ["3,375 for 2,700 needed today"]
  follow_advice_until(tab, "10:40")
  expect tab.texts(css(".meals.short .figure")) == ["1,285 for 2,162 needed today"]

  // With the tanker, 1,030 liters would make 200 + 1,250 + 1,200 + 1,000 portions, and the last 87
  // would make 174 of lentil soup. That's 3,824 in all.
  expect tab.texts(css(".detail")) == [
    "600 under way, and 685 more by the thriftiest recipes before the water runs out. Deliveries would add 3,139.",
  ]
  expect tab.is_visible("1,000 L due at 15:30, 5 h 30 min late")
  expect tab.texts(css(".report.fresh p"))
    == ["The bridge is closed to heavy vehicles. The water is now due at 15:30."]
  follow_advice_until(tab, "15:30")
  expect tab.texts(css(".utility-water .amount")) == ["1,000 L"]
    and tab.count(css(".meals.short")) == 0
}

test "a leak takes gas from the stores, and the gauge falls with it" {
  tab = open_tab("/")
  tab.click("New drill")
  tab.click("A leak in the gas store")
  skip_to(tab, "07:10")
  expect tab.has_text(css(".report.fresh"), "We've lost 10 kg of gas.")

  // Of 34 kilos, the night shift's beans took 4.5.
  expect tab.texts(css(".utility-gas .amount")) == ["19.5 kg"]
  expect tab.attribute(css(".utility-gas .bar > div"), "style") == "width: 57%;"

  // With those back, 1,190 liters make 200 + 1,250 + 1,200 + 1,000 + 320 portions, on 22.6 kilos.
  expect tab.texts(css(".detail")) == [
    "0 under way, and 3,970 more by the thriftiest recipes before the water runs out. That needs the beans in cauldron 6 thrown out. Deliveries would add 1,808.",
  ]
}

test "with nothing cooked for dinner, the meals run short as the time does" {
  set_time_limit(120s)
  tab = open_tab("/")
  skip_to(tab, "18:30")
  run_to(tab, "18:55")
  expect tab.texts(css(".meals:not(.short) .figure")) == ["3,600 for 1,203 needed today"]
  expect tab.count(css(".out-of-reach")) == 0
  run_to(tab, "19:00")
  expect tab.texts(css(".meals.short .figure")) == ["1,800 for 1,203 needed today"]
  expect tab.is_visible("85 people can't be reached in time for dinner.")
  run_to(tab, "19:15")
  expect tab.texts(css(".meals.short .figure")) == ["1,800 for 1,203 needed today"]
  expect tab.is_visible("685 people can't be reached in time for dinner.")
  expect tab.texts(css(".detail")) == [
    "0 under way, and 1,800 more, which is all that the cauldrons have room for in the time left.",
  ]
}

test "a site that's farther than food will keep is out of reach for the coming sitting" {
  tab = open_tab("/")
  skip_to(tab, "11:45")
  expect tab.count(css(".out-of-reach")) == 0
  tab.type("Holding time", "1 h")
  expect tab.texts(css(".meals.short .out-of-reach"))
    == ["85 people can't be reached in time for lunch."]
}

test "people aren't out of reach if the food under way could all go to them" {
  (portions, warnings, outcome): (Int, List<Text>, Str) = each(
    (200, [], "Everyone ate."),
    (50, ["35 people can't be reached in time for breakfast."], "35 people went without."),
    (0, ["85 people can't be reached in time for breakfast."], "85 people went without."),
  )
  var turns = List<Turn>()
  if portions > 0 {
    turns.push(Turn { at: at(7, 35), move: :start(0, :rice, portions) })
  }

  tab = open_rehearsal(Rehearsal { turns, now: at(8, 0) })
  expect tab.texts(css(".out-of-reach")) == warnings
  expect tab.count(css(".meals.short")) == warnings.size
  follow_advice_until(tab, "09:00")
  expect tab.is_visible("Breakfast is over. {outcome}")
}

test "one batch that's on the burner can make up several far sites" {
  turns: List<Turn> = [Turn { at: at(7, 45), move: :start(0, :tarhana, 300) }]
  tab = open_rehearsal(Rehearsal { scenario: :gas_leak, turns, now: at(8, 10) })
  expect tab.count(css(".out-of-reach")) == 0
}

fn possible(tab: BrowserTab) -> Text { tab.texts(css(".figure strong")).join("") }

fn served_as_advised(tab: BrowserTab) -> Text {
  follow_advice_until(tab, "20:00")
  tab.texts(css(".yours"))[0]
}

test "the meals still possible count the gas that soaking beans would give back, and say so" {
  tab = open_drill(one_site(900, 10, [(:gas, 5), (:dry_beans, 24), (:bulgur, 200)], beans: 300))
  expect possible(tab) == "1,000"
  expect tab.texts(css(".detail")) == [
    "0 under way, and 1,000 more by the thriftiest recipes before the gas runs out. That needs the beans in cauldron 6 thrown out.",
  ]
  tab.click("Throw out cauldron 6")
  expect possible(tab) == "1,000" and not tab.has_text(css(".detail"), "thrown out")
  expect served_as_advised(tab) == "1,000"
}

test "the panel names each cauldron whose beans its figure needs thrown out" {
  tab = open_drill(one_site(900, 10, [(:gas, 9), (:dry_beans, 48), (:bulgur, 200)], beans: 300))
  tab.click("Choose for cauldron 1")
  tab.click(role(:radio, "Bean stew"))
  tab.type("Portions", "300")
  tab.click("Put to soak")
  expect possible(tab) == "1,800"
  expect tab.has_text(
    css(".detail"),
    "That needs the beans in cauldron 1 and cauldron 6 thrown out.",
  )
  tab.click("Throw out cauldron 1")
  expect tab.has_text(css(".detail"), "That needs the beans in cauldron 6 thrown out.")
  tab.click("Throw out cauldron 6")
  follow_advice_until(tab, "20:00")
  expect tab.texts(css(".yours")) == ["1,800", "900", "600"]
}

test "after the leak, the meals still possible are no fewer than with the beans thrown out" {
  tab = open_rehearsal(Rehearsal { scenario: :gas_leak })
  follow_advice_until(tab, "07:10")
  expect possible(tab) == "3,470"
  tab.click("Throw out cauldron 6")
  expect possible(tab) == "3,470"
}

test "food that keeps for two sittings counts at both" {
  (holding, meals) = each(("4 h", "300"), ("2 h", "150"))
  tab = open_drill(one_site(150, 10, [(:bulgur, 24)]), now: at(8, 5))
  tab.type("Holding time", holding)
  cook(tab, 1, "Bulgur pilaf", 300)
  expect possible(tab) == meals
  expect served_as_advised(tab) == meals
}

test "soaked beans count at the sitting where they'd feed most" {
  tab = open_drill(one_site(310, 10, [(:dry_beans, 24), (:rice, 28)], beans: 300), now: at(9, 45))
  cook(tab, 1, "Rice pilaf", 300)
  expect possible(tab) == "611" and not tab.has_text(css(".detail"), "thrown out")
}

test "each awaited delivery is in the stores and on the timeline, as last announced" {
  tab = open_drill(hatay(), now: 8 * 60 + 55)
  beans = "Canned beans: 20 kg due at 19:25"
  listed = css(".level small, .awaited small")
  expect tab.texts(listed) == ["100 L due at 10:00", "200 L due at 11:00", beans]
  expect tab.texts(css(".delivery")) == ["Water 10:00", "Water 11:00", "Canned beans 19:25"]
  expect tab.has_text(css(".detail"), "Deliveries would add 100.")
  skip_to(tab, "09:00")
  expect tab.texts(listed) == ["200 L due at 11:00", "100 L due at 12:00, 2 h late", beans]
  skip_to(tab, "10:30")
  expect tab.texts(listed) == ["100 L due at 12:00, 2 h late", beans]
  expect tab.texts(css(".delivery")) == ["Water 12:00", "Canned beans 19:25"]
  expect tab.texts(css(".utility-water .amount")) == ["150 L"]
  skip_to(tab, "12:00")
  expect tab.texts(listed) == [beans] and tab.texts(css(".utility-water .amount")) == ["250 L"]
}
