import test_tabs { css, open_tab, role, wait }
import ../rules/fixtures { largest }
import ../steps {
  are_apart, cook, cook_two_soups, follow_advice_until, is_inside, open_drill, pour, skip_to,
}

with test_tabs

test "a batch is drawn where it's proposed, and then with its cooking and holding times" {
  tab = open_tab("/")
  expect tab.attribute(css("#lane-4 .block"), "aria-label") == "Bean stew, proposed, 06:00 to 14:00"
  tab.type("Holding time", "1 h 30 min")
  follow_advice_until(tab, "11:00")
  tab.click("Start cauldron 1")
  holding = css("#lane-1 .stage-holding")
  expect tab.attribute(holding, "aria-label") == "Bulgur pilaf, holding, 11:30 to 13:00"

  // 13:00 is the middle of the day.
  expect tab.attribute(holding, "style")?.contains("right: 50%") == true

  // The tanker is now due at 15:30, which is 9.5 hours into 14.
  expect tab.attribute(css(".delivery"), "style")?.contains("left: 67.8") == true
  expect tab.count(css("#lane-1 .stage-cooking")) == 2
  expect tab.attribute(css("#lane-6 .stage-cooking"), "aria-label")
    == "Bean stew, cooking, 10:00 to 11:30"
}

test "the keyboard can find out when a batch was cooked" {
  tab = open_tab("/")
  follow_advice_until(tab, "09:00")
  tab.focus("Covered")
  tab.press("tab")
  wait(1s)
  expect tab.texts(role(:tooltip)) == ["Lentil soup, cooking, 06:00 to 06:50"]
}

test "a soak ends when its beans are thrown out, if it hadn't already" {
  (time, ends) = each(("06:35", "06:35"), ("09:50", "09:00"))
  tab = open_tab("/")
  tab.click("Soak cauldron 4")
  skip_to(tab, time)
  tab.click("Throw out cauldron 6")
  expect tab.attribute(css("#lane-6 .stage-soaking"), "aria-label")
    == "Bean stew, soaking, 01:00 to {ends}"
  expect tab.attribute(css("#lane-4 .stage-soaking"), "aria-label")
    == "Bean stew, soaking, 06:00 to 14:00"
}

test "after a pour, just the second cauldron is holding, and only as long as the older food" {
  (from, into, cooked_at) = each((1, 2, "06:50"), (2, 1, "07:25"))
  tab = open_tab("/")
  cook_two_soups(tab)
  pour(tab, from, into)
  expect tab.attribute(css("#lane-{into} .stage-holding"), "aria-label")
    == "Lentil soup, holding, {cooked_at} to 07:50"
  expect ["cooking", "holding"].map(it => tab.count(css("#lane-{from} .stage-{it}"))) == [1, 0]
}

test "the key has each dish in the color of its cooking bar" {
  set_time_limit(120s)
  tab = open_tab("/")
  dishes = [
    "Lentil soup", "Tarhana soup", "Canned beans", "Rice pilaf", "Bulgur pilaf", "Bean stew",
  ]
  for i, dish in dishes[..5] { cook(tab, i + 1, dish, 10) }
  skip_to(tab, "09:00")
  tab.click("Light cauldron 6")
  expect tab.count(css(".legend .stage-cooking")) == 6

  // A class such as food-lentil is all that sets a color, for a bar or a swatch.
  for i, recipe in ["lentil", "tarhana", "canned_beans", "rice", "bulgur", "beans"] {
    expect tab.count(css("#lane-{i + 1} .stage-cooking.food-{recipe}")) == 1
    expect tab.texts(css(".legend span:has(.stage-cooking.food-{recipe})")) == [dishes[i]]
  }
}

test "the labels of ten deliveries are apart, and inside the chart" {
  set_time_limit(120s)
  tab = open_drill(largest())
  for width in [360, 1280] {
    tab.resize(width, 800)
    labels = tab.bounding_boxes(css(".delivery span"))
    expect labels.size == 10 and are_apart(labels + tab.bounding_boxes(css(".block")))
    expect labels.all(it => is_inside(it, tab.bounding_box(css(".chart"))))
  }
}
