// A map of the tent sites, with the vans and the tanker on its roads.
import ../rules/camp { Camp, Load }
import ../rules/clock { Minute, Sitting, current_sitting }
import ../rules/food { Holding }
import ../rules/outlook { Delivery }
import ../rules/words
import ../session
import ./terrain { KitchenTent, Road, RoadLine, Terrain, road_for, road_to }

const people_per_tent = 30
const tents_per_row = 8

// A delivery waits at the edge of the map until it's this many minutes away.
const last_stretch = 40

pub view Valley() {
  <figure>
    <div class="scroller">
      <svg viewBox="0 0 800 400" role="img" aria-label="Map of the kitchen and its five tent sites">
        <Terrain/>
        <RoadLine road={road_for(:water)}/>
        <RoadLine road={road_for(:gas)}/>
        for camp in session.kitchen.camps key camp.site {
          <RoadLine
            road={road_to(camp.site)}
            is_slow={camp.travel > session.drill.sites[camp.site].drive}
          />
        }
        <KitchenTent/>
        for delivery in session.drill.deliveries {
          <Truck delivery={delivery}/>
        }
        for camp in session.kitchen.camps key camp.site {
          <TentSite camp={camp} sitting={current_sitting(session.now) else :dinner}/>
          for van in vans(camp, session.now) key van.sent_at {
            <Van road={road_to(camp.site)} load={van}/>
          }
        }
      </svg>
    </div>
    <figcaption>
      <span>"A tent is {people_per_tent} people:"</span>
      <span class="legend fed">"have eaten"</span>
      <span class="legend coming">"food sent"</span>
      <span class="legend idle">"nothing sent"</span>
      <span class="legend hungry">"waiting, with nothing sent"</span>
    </figcaption>
  </figure>
}

view TentSite(camp: Camp, sitting: Sitting) {
  (x, y) = road_to(camp.site).end
  has = camp.need(sitting, session.kitchen.holding).has
  is_open = sitting.is_open(session.now)
  count = camp.headcount.ceil_div(people_per_tent)

  <g id="site-{camp.site + 1}" transform="translate({x} {y})">
    for tent in reverse 0..count {
      // A tent takes its color from its last person, so that a few who are left out still show.
      last = min((tent + 1) * people_per_tent, camp.headcount)
      row = tent / tents_per_row
      in_row = min(tents_per_row, count - row * tents_per_row)
      <g
        class="tent"
        class.fed={last <= camp.fed}
        class.coming={camp.fed < last <= has}
        class.hungry={last > has and is_open}
        transform="translate({tent % tents_per_row * 22 - (in_row - 1) * 11} {-8 - row * 17})"
      >
        <path class="canvas" d="M-10 0V-6L0-15 10-6V0Z"/>
        <path class="door" d="M-3.5 0 0-9 3.5 0Z"/>
      </g>
    }
    <rect class="sign" x="-86" y="-3" width="172" height="42" rx="9"/>
    <text class="name" y="15">"{session.drill.sites[camp.site].name} · {camp.headcount}"</text>
    <text class="state" y="31">{state(camp, sitting, session.now, session.kitchen.holding)}</text>
  </g>
}

fn state(camp: Camp, sitting: Sitting, now: Minute, holding: Holding) -> Text {
  is_open = sitting.is_open(now)
  in_time = camp.loads.filter(it => it.is_in_time(sitting, holding))
  here = in_time.filter(it => it.arrives_at <= now).sum(it => it.food.portions)
  on_road = in_time.filter(it => it.arrives_at > now).sum(it => it.food.portions)
  lost = camp.unserved() - here - on_road
  var parts = List<Text>()
  if is_open {
    parts.push(if camp.waiting() == 0 { "All fed" } else { "{camp.waiting()} waiting" })
  }

  if here > 0 {
    parts.push(if is_open { "{here} spare" } else { "{here} delivered" })
  }

  if on_road > 0 { parts.push("{on_road} coming") }
  if lost > 0 and parts.size < 2 { parts.push("{lost} won't make it") }
  if parts.is_empty() { "{words.span(camp.travel)} away" } else { parts.join(", ") }
}

// The loads that left together share a van, which is drawn as one load.
fn vans(camp: Camp, now: Minute) -> List<Load> {
  var by_departure = Map<Minute, Load>()
  for load in camp.loads.filter(it => it.arrives_at > now) {
    if edit by_departure.get(load.sent_at) is some(van) {
      van.food.portions += load.food.portions
    } else {
      by_departure[load.sent_at] = load
    }
  }

  by_departure.values()
}

view Van(road: Road, load: Load) {
  progress = F64(session.now - load.sent_at) / F64(load.arrives_at - load.sent_at)

  // It starts outside the kitchen's yard, where the roads have parted, and stops short of the sign.
  (x, y) = road.at(0.36 + 0.4 * progress)

  <g class="vehicle van food-{load.food.recipe.name}" style.translate="{x}px {y}px">
    <path class="cab" d="M12-11H19L24-4V3H12Z"/>
    <rect class="box" x="-19" y="-16" width="32" height="19" rx="3"/>
    <circle cx="-10" cy="5" r="3.5"/>
    <circle cx="16" cy="5" r="3.5"/>
    <text x="-3" y="-2.5">"{load.food.portions}"</text>
  </g>
}

view Truck(delivery: Delivery) {
  away = F64(min(delivery.due - session.now, last_stretch)) / F64(last_stretch)
  (x, y) = road_for(delivery.supply).at(0.2 + 0.6 * away)

  <g
    class="vehicle truck"
    class.late={delivery.due > delivery.promised}
    style.translate="{x}px {y}px"
  >
    <path class="cab" d="M14-14H23L29-5V3H14Z"/>
    <rect class="tank-{delivery.supply.name}" x="-27" y="-17" width="40" height="19" rx="9"/>
    <circle cx="-16" cy="5" r="4"/>
    <circle cx="20" cy="5" r="4"/>
    <rect class="sign" x="-47" y="13" width="94" height="21" rx="7"/>
    <text class="state" y="28">"{delivery.supply.label} {words.time(delivery.due)}"</text>
  </g>
}
