// What the coordinator is told as the day goes on.
import ./camp { Site }
import ./clock { Minute, Sitting, tick }
import ./delivery { Delivery }
import ./kitchen { Kitchen }
import ./script { Cue, per_unit }
import ./words

// Food is near its limit when it has this many minutes left.
pub const near_limit = 30

pub type Tone = news | good | bad
pub data Report { at: Minute, tone: Tone, text: Text }

// The kitchen and the deliveries are as they were just before the event.
pub fn announce(cue: Cue, sites: [Site], awaited: [Delivery], kitchen: Kitchen) -> Report {
  (tone, figures): (Tone, Text) = match cue.event {
    :headcount(site, change) if change < 0 =>
      (:news, "{sites[site].name} has {(-change).with_commas()} fewer to feed.")
    :headcount(site, change) =>
      (:news, "{sites[site].name} has {change.with_commas()} more to feed.")
    :road(site, travel) => (
      if travel > kitchen.camps[site].travel { :bad } else { :good },
      "{sites[site].name} is now {words.span(travel)} away.",
    )
    :delay(id, until) =>
      (:bad, "The {shortest_name(awaited, id)} is now due at {words.time(until)}.")
    :cancel(id) => (:bad, "The {full_name(find(awaited, id))} is cancelled.")
    :loss(supply, amount) => {
      lost = words.amount(supply, min(amount * per_unit, kitchen.stock.of(supply)))
      (:bad, "We've lost {lost} of {words.supply_name(supply)}.")
    }
  }

  text = if cue.message.is_empty() { figures } else { "{cue.message} {figures}" }
  Report { at: cue.at, tone, text }
}

fn find(awaited: [Delivery], id: Int) -> Delivery {
  awaited.first_where(it => it.id == id) else panic("an event is about a delivery that's awaited")
}

fn full_name(delivery: Delivery) -> Text {
  amount = words.amount(delivery.supply, delivery.amount)
  "{words.time(delivery.due)} delivery of {amount} of {words.supply_name(delivery.supply)}"
}

// "The water" will do if only one tanker is awaited.
fn shortest_name(awaited: [Delivery], id: Int) -> Text {
  delivery = find(awaited, id)
  if delivery.supply is :water | :gas and awaited.count(it => it.supply == delivery.supply) == 1 {
    return words.supply_name(delivery.supply)
  }

  full_name(delivery)
}

pub fn delivered(at: Minute, delivery: Delivery) -> Report {
  amount = words.amount(delivery.supply, delivery.amount)
  Report { at, tone: :good, text: "{amount} of {words.supply_name(delivery.supply)} has arrived." }
}

pub fn spoiled(at: Minute, portions: Int) -> Report {
  Report { at, tone: :bad, text: "Thrown out: {words.portions(portions)} past the holding time." }
}

// The food that has just come near its limit, and the sitting that has just opened or closed.
pub fn from_kitchen(kitchen: Kitchen) -> List<Report> {
  at = kitchen.now
  var reports = List<Report>()
  aging = kitchen.cauldrons
    .filter_map(cauldron => cauldron.ready_food(at))
    .filter(food => near_limit <= food.good_until(kitchen.holding) - at < near_limit + tick)
    .sum(food => food.portions)
  if aging > 0 {
    text = "Only {words.span(near_limit)} is left for {words.portions(aging)} still in the kitchen."
    reports.push(Report { at, tone: :bad, text })
  }

  for sitting in Sitting.all {
    if sitting.opens == at { reports.push(opened(kitchen, sitting)) }
    if sitting.closes == at { reports.push(closed(kitchen, sitting)) }
  }

  reports
}

fn opened(kitchen: Kitchen, sitting: Sitting) -> Report {
  at = kitchen.now
  waiting = kitchen.camps.sum(camp => camp.waiting())
  if waiting == 0 {
    return Report { at, tone: :good, text: "{sitting.label} is served. Afiyet olsun!" }
  }

  Report {
    at,
    tone: :bad,
    text: "{sitting.label} has begun, with {words.people(waiting)} still waiting.",
  }
}

fn closed(kitchen: Kitchen, sitting: Sitting) -> Report {
  at = kitchen.now
  missed = kitchen.tallies.filter(tally => tally.sitting == sitting).sum(tally => tally.missed)
  if missed == 0 {
    return Report { at, tone: :good, text: "{sitting.label} is over. Everyone ate." }
  }

  Report { at, tone: :bad, text: "{sitting.label} is over. {words.people(missed)} went without." }
}
