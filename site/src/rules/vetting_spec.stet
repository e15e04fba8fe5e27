// The rules for a written drill, as the owner gave them. vetting.stet is proved to accept just the
// scripts that keep them, so the figures are written out here, and not shared with it.
import unicode
import ./camp { Site }
import ./recipes { Recipe, Supply }
import ./script { Cue, Order, Script }

pub spec fn keeps_the_rules(script: Script) -> Bool {
  is_name(script.title, 40)
    and script.briefing.char_count() <= 300
    and are_sites(script.sites)
    and are_stores(script)
    and are_deliveries(script.deliveries)
    and script.events.size <= 30
    and (every cue in script.events { is_event(script, cue) })
    and every i in 0..script.events.size { is_in_turn(script, i) }
}

spec fn is_name(text: Str, most: Int) -> Bool {
  not unicode.trim(text).is_empty() and text.char_count() <= most
}

spec fn is_time(minute: Int) -> Bool { 6 * 60 + 5 <= minute <= 19 * 60 + 55 and minute % 5 == 0 }

spec fn is_drive(minutes: Int) -> Bool { 5 <= minutes <= 180 and minutes % 5 == 0 }

pub spec fn are_sites(sites: [Site]) -> Bool {
  1 <= sites.size <= 5 and every i, site in sites {
    is_name(site.name, 16)
      and 0 <= site.people <= 2000
      and is_drive(site.drive)
      and every j in 0..i {
        unicode.name_key(sites[j].name) != unicode.name_key(site.name)
      }
  }
}

pub spec fn are_stores(script: Script) -> Bool {
  0 <= script.beans <= 300 and every supply: Supply {
    0 <= script.stored(supply) <= 10_000
      and Recipe.beans.takes(supply) * script.beans <= script.stored(supply) * 1000
  }
}

pub spec fn are_deliveries(deliveries: [Order]) -> Bool {
  deliveries.size <= 10
    and every order in deliveries { 1 <= order.amount <= 10_000 and is_time(order.at) }
}

pub spec fn is_event(script: Script, cue: Cue) -> Bool {
  is_time(cue.at) and cue.message.char_count() <= 120 and match cue.event {
    :headcount(site, change) => 0 <= site < script.sites.size and -2000 <= change <= 2000
    :road(site, drive) => 0 <= site < script.sites.size and is_drive(drive)
    :loss(_, amount) => 1 <= amount <= 10_000
    :delay(delivery, until) => 0 <= delivery < script.deliveries.size and is_time(until)
    :cancel(delivery) => 0 <= delivery < script.deliveries.size
  }
}

// Events at one time happen in the order listed.
spec fn happens_before(events: [Cue], j: Int, i: Int) -> Bool {
  events[j].at < events[i].at or (events[j].at == events[i].at and j < i)
}

// How many people have come to a site before the event at `i`.
pub spec fn come_before(events: [Cue], i: Int, site: Int) -> Int {
  range_list(0, events.size).sum(j => {
    if happens_before(events, j, i) and events[j].event is :headcount(id, change) and id == site {
      change
    } else {
      0
    }
  })
}

// Whether a delivery has been promised for `time` or later, before the event at `i`.
pub spec fn is_put_off_to(script: Script, i: Int, delivery: Int, time: Int) -> Bool {
  script.deliveries[delivery].at >= time or any j, cue in script.events {
    happens_before(script.events, j, i)
      and cue.event is :delay(id, until)
      and id == delivery
      and until >= time
  }
}

pub spec fn is_cancelled(script: Script, i: Int, delivery: Int) -> Bool {
  any j, cue in script.events {
    happens_before(script.events, j, i) and cue.event is :cancel(id) and id == delivery
  }
}

// Events come before their minute's deliveries, so one that's due just then is still awaited.
spec fn is_awaited(script: Script, i: Int, delivery: Int) -> Bool {
  is_put_off_to(script, i, delivery, script.events[i].at) and not is_cancelled(script, i, delivery)
}

pub spec fn is_in_turn(script: Script, i: Int) -> Bool {
  match script.events[i].event {
    :headcount(site, change) =>
      0 <= script.sites[site].people + come_before(script.events, i, site) + change <= 2000
    :delay(delivery, until) =>
      is_awaited(script, i, delivery) and not is_put_off_to(script, i, delivery, until)
    :cancel(delivery) => is_awaited(script, i, delivery)
    :road(_, _) | :loss(_, _) => true
  }
}
