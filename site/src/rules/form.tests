import ./fixtures { BuiltIn, cue, hatay }
import ./sketches { Sketch }

test read_number {
  "0"                    => 0
  "1010"                 => 1010
  "10,000"               => 10_000
  "1,5"                  => none
  "1.5"                  => none
  "-3"                   => none
  ""                     => none
  "99999999999999999999" => none
}

test read_time {
  "06:05"   => 365
  "9.30"    => 570
  "1955"    => 1195
  "930"     => 570
  "9:5"     => none
  "10"      => none
  "09:60"   => none
  "9:30:00" => none
  "-9:30"   => none
  ""        => none
}

test "a built-in drill is the same after a trip through the form" (built_in: BuiltIn) {
  drill = built_in.scenario().drill()
  expect Form(drill).drill() == drill
}

test "a written drill is the same after a trip through the form" (sketch: Sketch) {
  expect Form(sketch.drill()).drill() == sketch.drill()
}

test "events follow their site and their delivery when others are renamed or removed" {
  var form = Form(hatay())
  form.sites[2].name = " Yeni Köprü "
  form.remove_site(0)
  form.remove_delivery(0)
  drill = form.drill()
  expect drill.sites.map(it => it.name) == ["Çarşı", "Yeni Köprü"]
  expect drill.deliveries.map(it => it.amount) == [200, 20]
  expect drill.events == [cue(at(6, 30), :headcount(1, 100)), cue(at(10, 30), :cancel(0))]
}

// An event in terms that don't depend on any place in a list.
fn spelled_out(drill: Drill, event: Event) -> Text {
  match event {
    :headcount(site, change) => "{drill.sites[site].name}: {change} people"
    :road(site, drive) => "{drill.sites[site].name}: {drive} minutes"
    :loss(supply, amount) => "{supply.name}: {amount} lost"
    :delay(i, until) => "{drill.deliveries[i].amount} L: until {until}"
    :cancel(i) => "{drill.deliveries[i].amount} L: cancelled"
  }
}

test "removing and reordering rows leaves every other event about what it was" (
  sketch: Sketch,
  site: u8,
  delivery: u8,
) {
  var script: Script = sketch.drill()
  for i in 0..script.deliveries.size { script.deliveries[i].amount = i + 1 }
  before = approve(script)
  var form = Form(before), gone = List<Text>()
  if before.sites.size > 1 {
    form.remove_site(site % before.sites.size)
    gone.push("Site {site % before.sites.size}:")
  }

  form.remove_delivery(delivery % 10)
  gone.push("{delivery % 10 + 1} L:")
  form.sites.reverse()
  form.deliveries.reverse()
  after = form.drill()
  expect after.events.map(it => spelled_out(after, it.event))
    == before.events
      .map(it => spelled_out(before, it.event))
      .filter(text => not gone.any(it => text.starts_with(it)))
}

test "an event whose site has gone isn't given to a new one" {
  var form = Form(hatay())
  form.events[0].kind = :loss
  form.remove_site(2)
  form.add_site()
  form.sites[2] = SiteRow { ..form.sites[2], name: "Yeni", people: "5", drive: "5" }
  expect form.drill().events[0].event == :loss(:water, 100)
  form.events[0].kind = :arrive
  expect form.drill() fails Fault { entry: :event(0), why: "choose its site" }
}

test "an entry that can't be read is named" {
  var form = Form(hatay())
  form.add_delivery()
  expect form.drill() fails Fault {
    entry: :delivery(3),
    why: "the amount must be a whole number, in digits",
  }

  form.deliveries[3].amount = "5"
  expect form.drill() fails Fault {
    entry: :delivery(3),
    why: "the time must be written like 09:30",
  }
}
