// The rules that a script has to keep before it can be played.
import unicode
import ./camp { Site, max_sites }
import ./cauldron { cauldron_size }
import ./clock { Minute, day_ends, day_starts, tick }
import ./recipes { Recipe, Supply }
import ./script { Cue, Order, Script, per_unit }
import ./vetting_spec {
  are_sites, are_stores, come_before, is_cancelled, is_event, are_deliveries, is_in_turn,
  is_put_off_to, keeps_the_rules,
}
import ./words

pub const max_deliveries = 10
pub const max_events = 30
const max_people = 2000
const max_drive = 180
const max_amount = 10_000

// Only a Drill can be played. The condition is tested whenever one is made, or read from storage.
pub type Drill = Script where is_sound(it)

// A part of a script. The numbers are places in its lists.
pub type Entry =
  | title
  | briefing
  | sites
  | site(Int)
  | store(Supply)
  | beans
  | deliveries
  | delivery(Int)
  | events
  | event(Int)

pub fn Entry.label(self) -> Text {
  match self {
    :title => "Title"
    :briefing => "Briefing"
    :sites => "Sites"
    :site(i) => "Site {i + 1}"
    :store(supply) => supply.label
    :beans => "Night shift's beans"
    :deliveries => "Deliveries"
    :delivery(i) => "Delivery {i + 1}"
    :events => "Events"
    :event(i) => "Event {i + 1}"
  }
}

pub data Fault { entry: Entry, why: Text }

pub fn Fault.text(self) -> Text { "{@entry.label()}: {@why}." }

// Fails with the first Fault that it finds.
pub fn approve(take script: Script) -> Drill {
  claim succeeds == keeps_the_rules(script)
  claim if succeeds { identical(result, script) }

  vet(script)
  script
}

fn is_sound(script: Script) -> Bool {
  claim result == keeps_the_rules(script)

  vet(script) catch _ { return false }
  true
}

fn vet(script: Script) {
  claim succeeds == keeps_the_rules(script)

  vet_text(:title, "it", script.title, 40, is_needed: true)
  vet_text(:briefing, "it", script.briefing, 300)
  vet_sites(script.sites)
  vet_stores(script)
  vet_deliveries(script.deliveries)
  vet_range(:events, "their number", script.events.size, 0, max_events)
  for i, cue in script.events { vet_event(script, :event(i), cue) }
  vet_turns(script)
}

fn vet_sites(sites: [Site]) {
  claim succeeds == are_sites(sites)

  vet_range(:sites, "their number", sites.size, 1, max_sites)
  for i, site in sites {
    vet_text(:site(i), "the name", site.name, 16, is_needed: true)
    if sites[..i].any(it => unicode.name_key(it.name) == unicode.name_key(site.name)) {
      fail Fault { entry: :site(i), why: "another site is already called {site.name}" }
    }

    vet_range(:site(i), "the number of people", site.people, 0, max_people)
    vet_drive(:site(i), site.drive)
  }
}

fn vet_stores(script: Script) {
  claim succeeds == are_stores(script)

  for supply in Supply.all {
    vet_range(:store(supply), "the amount", script.stored(supply), 0, max_amount)
  }

  vet_range(:beans, "the portions", script.beans, 0, cauldron_size)
  for supply in Supply.all {
    (needed, stored) = (Recipe.beans.takes(supply) * script.beans, script.stored(supply) * per_unit)
    if needed > stored {
      amounts = "{words.amount(supply, needed)} of {words.supply_name(supply)}"
      fail Fault {
        entry: :beans,
        why: "they take {amounts}, and the stores have {words.amount(supply, stored)}",
      }
    }
  }
}

fn vet_deliveries(deliveries: [Order]) {
  claim succeeds == are_deliveries(deliveries)

  vet_range(:deliveries, "their number", deliveries.size, 0, max_deliveries)
  for i, order in deliveries {
    vet_range(:delivery(i), "the amount", order.amount, 1, max_amount)
    vet_time(:delivery(i), "the time", order.at)
  }
}

// What can be told from an event by itself.
fn vet_event(script: Script, entry: Entry, cue: Cue) {
  claim succeeds == is_event(script, cue)

  vet_time(entry, "the time", cue.at)
  vet_text(entry, "the radio message", cue.message, 120)
  match cue.event {
    :headcount(site, change) => {
      vet_place(entry, "site", site, script.sites.size)
      if change < -max_people or change > max_people {
        fail Fault { entry, why: "a site can have only 0 to {max_people.with_commas()} people" }
      }
    }
    :road(site, drive) => {
      vet_place(entry, "site", site, script.sites.size)
      vet_drive(entry, drive)
    }
    :loss(_, amount) => vet_range(entry, "the amount", amount, 1, max_amount)
    :delay(delivery, until) => {
      vet_place(entry, "delivery", delivery, script.deliveries.size)
      vet_time(entry, "the new time", until)
    }
    :cancel(delivery) => vet_place(entry, "delivery", delivery, script.deliveries.size)
  }
}

// Going by the clock blames the event that first goes wrong, and not one that follows from it.
fn vet_turns(script: Script) {
  proved require every cue in script.events { is_event(script, cue) }
  claim succeeds == every i in 0..script.events.size { is_in_turn(script, i) }

  for time in day_starts..day_ends {
    invariant every i, cue in script.events { cue.at >= time or is_in_turn(script, i) }

    for i, cue in script.events {
      if cue.at == time { vet_turn(script, i) }
    }
  }
}

// Whether an event can follow those that happen before it.
fn vet_turn(script: Script, i: Size) {
  proved require i < script.events.size and every cue in script.events { is_event(script, cue) }
  claim succeeds == is_in_turn(script, i)

  (entry, cue) = (Entry.event(i), script.events[i])
  match cue.event {
    :headcount(site, change) => {
      people = script.sites[site].people + newcomers(script.events, i, site) + change
      if people < 0 or people > max_people {
        outcome = "{script.sites[site].name} would have {people.with_commas()} people at {words.time(cue.at)}"
        fail Fault {
          entry,
          why: "{outcome}, and a site can have only 0 to {max_people.with_commas()}",
        }
      }
    }
    :delay(delivery, _) | :cancel(delivery) => {
      name = "delivery {delivery + 1}"
      due = due_before(script, i, delivery)
        else fail Fault { entry, why: "{name} has been cancelled by {words.time(cue.at)}" }

      if due < cue.at {
        fail Fault { entry, why: "{name} has already arrived, at {words.time(due)}" }
      }

      if cue.event is :delay(_, until) and until <= due {
        fail Fault { entry, why: "a delay must make {name} later than {words.time(due)}" }
      }
    }
    :road(_, _) | :loss(_, _) => {}
  }
}

// How many more people a site has than at dawn, just before the event at `i`.
fn newcomers(events: [Cue], i: Size, site: Int) -> Int {
  proved require i < events.size
  claim result == come_before(events, i, site)

  var count = 0
  for j, cue in events {
    if (cue.at, j) < (events[i].at, i) and cue.event is :headcount(id, change) and id == site {
      count += change
    }
  }

  count
}

// When a delivery is due, just before the event at `i`, or none if it has been cancelled.
fn due_before(script: Script, i: Size, delivery: Int) -> Minute? {
  proved require i < script.events.size and 0 <= delivery < script.deliveries.size
  claim (result is none) == is_cancelled(script, i, delivery)
  claim if result is some(due) {
    every time: Int { is_put_off_to(script, i, delivery, time) == (due >= time) }
  }

  var due = script.deliveries[delivery].at
  for j, cue in script.events {
    if (cue.at, j) >= (script.events[i].at, i) { continue }
    if cue.event == :cancel(delivery) { return none }
    if cue.event is :delay(id, until) and id == delivery { due = max(due, until) }
  }

  due
}

fn vet_text(entry: Entry, what: Str, text: Str, most: Int, is_needed: Bool = false) {
  if is_needed and unicode.trim(text).is_empty() {
    fail Fault { entry, why: "{what} can't be blank" }
  }

  if text.char_count() > most {
    fail Fault {
      entry,
      why: "{what} can have at most {most} characters, and has {text.char_count()}",
    }
  }
}

fn vet_range(entry: Entry, what: Str, number: Int, least: Int, most: Int) {
  if number < least or number > most {
    fail Fault { entry, why: "{what} must be {least} to {most.with_commas()}" }
  }
}

fn vet_drive(entry: Entry, drive: Int) {
  if drive < tick or drive > max_drive or drive % tick != 0 {
    fail Fault { entry, why: "the drive must be {tick} to {max_drive} minutes, in steps of five" }
  }
}

fn vet_time(entry: Entry, what: Str, time: Minute) {
  if time <= day_starts or time >= day_ends or time % tick != 0 {
    span = "{words.time(day_starts + tick)} to {words.time(day_ends - tick)}"
    fail Fault { entry, why: "{what} must be {span}, in steps of five minutes" }
  }
}

fn vet_place(entry: Entry, kind: Str, place: Int, count: Int) {
  if place < 0 or place >= count { fail Fault { entry, why: "the drill has no such {kind}" } }
}
