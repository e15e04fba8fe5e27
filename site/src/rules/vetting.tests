import ./clock { at }
import ./fixtures { cue, hatay, hatay_with }
import ./scenarios { Scenario }
import ./script { Event }

fn verdict(script: Script) -> Text {
  vet(script) catch fault { return fault.text() }
  "ok"
}

fn hatay_but(change: fn(edit Script)) -> Text {
  var script = hatay()
  change(edit script)
  verdict(script)
}

test "the stores have to cover the night shift's beans" {
  var script: Script = Scenario.late_tanker.drill()
  script.stores[:water] = 209
  expect verdict(script)
    == "Night shift's beans: they take 210 L of water, and the stores have 209 L."
  script.stores[:water] = 210
  expect verdict(script) == "ok"
  expect hatay_but(it => it.beans = 1)
    == "Night shift's beans: they take 80 g of dry beans, and the stores have 0 kg."
}

test "a site is refused for its drive, its people or its name" {
  expect hatay_but(it => it.sites[0].drive = 12)
    == "Site 1: the drive must be 5 to 180 minutes, in steps of five."
  expect hatay_but(it => it.sites[1].people = 2001)
    == "Site 2: the number of people must be 0 to 2,000."
  expect hatay_but(it => it.sites[2].name = "Liman")
    == "Site 3: another site is already called Liman."
  expect hatay_but(it => it.sites[2].name = "çarşı ").starts_with("Site 3: another site")
  expect hatay_but(it => it.sites[2].name = " ") == "Site 3: the name can't be blank."
  expect hatay_but(it => it.sites.clear()) == "Sites: their number must be 1 to 5."
}

test "text is measured in characters, and not in bytes" {
  over = each(0, 1)
  verdicts = [
    hatay_but(it => it.title = "ş".repeat(40 + over)),
    hatay_but(it => it.briefing = "ş".repeat(300 + over)),
    hatay_but(it => it.sites[0].name = "ş".repeat(16 + over)),
    hatay_but(it => it.events[0].message = "ş".repeat(120 + over)),
  ]
  expect verdicts.all(it => (it == "ok") == (over == 0))
}

test "an event is refused for its time, or for the headcount that it leaves" {
  expect hatay_but(it => it.events[0].at = at(6, 0))
    == "Event 1: the time must be 06:05 to 19:55, in steps of five minutes."
  expect verdict(hatay_with([cue(at(7, 0), :headcount(1, -101))]))
    == "Event 4: Çarşı would have -1 people at 07:00, and a site can have only 0 to 2,000."
  (leave, come) = (cue(at(8, 0), :headcount(2, -150)), cue(at(8, 0), :headcount(2, 100)))
  expect verdict(hatay_with([leave, come])).starts_with("Event 4: Köprü would have -50 people")
  expect verdict(hatay_with([come, leave])) == "ok"
}

test "a delay has to come while its delivery is awaited, and make it later" {
  expect verdict(hatay_with([cue(at(10, 35), :delay(1, at(13, 0)))]))
    == "Event 4: delivery 2 has been cancelled by 10:35."
  expect hatay_but(it => it.events[1].at = at(10, 5))
    == "Event 2: delivery 1 has already arrived, at 10:00."
  expect hatay_but(it => it.events[1].at = at(10, 0)) == "ok"
  expect verdict(hatay_with([cue(at(11, 0), :delay(0, at(12, 0)))]))
    == "Event 4: a delay must make delivery 1 later than 12:00."
}

test "the event that's blamed is the first to go wrong by the clock" {
  later = cue(at(9, 0), :headcount(1, -10))
  expect verdict(hatay_with([later, cue(at(8, 0), :headcount(1, -101))])).starts_with("Event 5")
}

test "no number in a file is too large to be refused" {
  n = each(Int.min_value(), -2001, 10_001, Int.max_value())
  event: Event = each(
    :headcount(n, 1),
    :headcount(0, n),
    :road(n, 5),
    :road(0, n),
    :loss(:oil, n),
    :delay(n, at(13, 0)),
    :delay(0, n),
    :cancel(n),
  )
  expect not is_sound(hatay_with([cue(at(7, 0), event), cue(at(7, 0), event)]))
  expect hatay_but(it => it.stores[:water] = n) != "ok" and hatay_but(it => it.beans = n) != "ok"
  expect hatay_but(it => it.deliveries[0] = Order { supply: :oil, amount: n, at: n }) != "ok"
}

// There are few of each, so that events often meet.
type Place = Int where 0 <= it <= 1
type Hour = Int where 9 <= it <= 13
type Thousands = Int where -2 <= it <= 2
type Upset = people(Place, Thousands) | delay(Place, Hour) | cancel(Place)

// Goes through the day an hour at a time, with sites of 1,000 and 0, and deliveries at 10 and 11.
fn could_happen(upsets: [(Hour, Upset)]) -> Bool {
  var people = [1000, 0], due: [Int?; 2] = [some(10), some(11)]
  for hour in 9..=13 {
    for (_, upset) in upsets.filter(it => it.0 == hour) {
      match upset {
        :people(site, change) => people[site] += 1000 * change
        :delay(id, until) => {
          if until <= (due[id] else return false) { return false }
          due[id] = until
        }
        :cancel(id) => if due[id].take() is none { return false }
      }

      if people.any(it => it < 0 or it > 2000) { return false }
    }

    for edit time in due {
      if time == hour { time = none }
    }
  }

  true
}

test "events are accepted just if they could happen, one after another" (
  upsets: [(Hour, Upset); 8],
) {
  var script = Script { ..hatay(), events: [] }, accepted = List<(Hour, Upset)>()
  script.sites[0].people = 1000
  script.sites[1].people = 0
  for (hour, upset) in upsets {
    event: Event = match upset {
      :people(site, change) => :headcount(site, 1000 * change)
      :delay(id, until) => :delay(id, at(until, 0))
      :cancel(id) => :cancel(id)
    }

    script.events.push(cue(at(hour, 0), event))
    accepted.push((hour, upset))
    expect is_sound(script) == could_happen(accepted)
    if not is_sound(script) {
      _ = script.events.pop()
      _ = accepted.pop()
    }
  }
}

test "every unscripted day keeps the rules" {
  set_time_limit(10m)
  for seed in 0..65_536 {
    expect Scenario.unscripted(u16(seed)).drill().sites.size == 5
  }
}
