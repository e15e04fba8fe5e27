// A map of the tent sites, with the vans and the next deliveries on its roads.
import viewport
import ../rules/camp { Camp, Load, Site, SiteId }
import ../rules/clock { Minute, Sitting, current_sitting }
import ../rules/delivery { Delivery }
import ../rules/food { Holding }
import ../rules/words
import ../session
import ./terrain { KitchenTent, Layout, Pitch, Point, Road, RoadLine, Terrain }

const tents_per_row = 8

// A delivery waits at the edge of the map until it's this many minutes away.
const last_stretch = 40

live is_wide = viewport.width >= 640
live layout = if @is_wide { terrain.wide } else { terrain.tall }
live people_per_tent = tent_size(session.kitchen.camps, @layout)

// This goes by the headcounts as they are now, so it gives no later one away.
fn tent_size(camps: [Camp], map: Layout) -> Int {
  most = camps.map(camp => camp.headcount).max() else panic("a kitchen has sites")
  max(30, most.ceil_div(map.tents * 10) * 10)
}

// Sites are placed by their drives as the day began, in whatever order they're listed.
fn pitch_of(site: SiteId, sites: [Site], map: Layout) -> Pitch {
  drive = sites[site].drive
  map.pitches[sites.count(it => it.drive < drive) + sites[..site].count(it => it.drive == drive)]
}

pub view Valley() {
  sites = session.playthrough.sites
  label = "Map of the kitchen and its {sites.size.with_noun("tent site", "tent sites")}"

  <figure>
    <div class="ground" class.tall={not @is_wide}>
      <svg viewBox="0 0 {@layout.width} {@layout.height}" role="img" aria-label={label}>
        if @is_wide { <Terrain/> }
        <RoadLine from={@layout.kitchen_at} road={@layout.water_road}/>
        <RoadLine from={@layout.kitchen_at} road={@layout.stores_road}/>
        for camp in session.kitchen.camps key camp.site {
          <RoadLine
            from={@layout.kitchen_at}
            road={pitch_of(camp.site, sites, @layout).road}
            is_slow={camp.travel > sites[camp.site].drive}
          />
        }
        <KitchenTent at={@layout.kitchen_at}/>

        // Each road shows just its next delivery. The stores and the timeline list them all.
        if session.awaited.first_where(it => it.supply == :water) is some(next) {
          <Truck key={next.id} delivery={next} road={@layout.water_road}/>
        }
        if session.awaited.first_where(it => it.supply != :water) is some(next) {
          <Truck key={next.id} delivery={next} road={@layout.stores_road}/>
        }
        for camp in session.kitchen.camps key camp.site {
          pitch = pitch_of(camp.site, sites, @layout)
          <TentSite name={sites[camp.site].name} camp={camp} at={pitch.at}/>
          for van in vans(camp, session.now, pitch, @layout) key van.load.sent_at {
            <Vehicle van={van}/>
          }
        }
      </svg>
    </div>
    <figcaption>
      <span>"A tent is {@people_per_tent} people:"</span>
      <span class="legend fed">"have eaten"</span>
      <span class="legend coming">"food sent"</span>
      <span class="legend idle">"nothing sent"</span>
      <span class="legend hungry">"waiting, with nothing sent"</span>
    </figcaption>
  </figure>
}

view TentSite(name: Str, camp: Camp, at: Point) {
  sitting = current_sitting(session.now) else Sitting.dinner
  has = camp.need(sitting, session.kitchen.holding).has
  is_open = sitting.is_open(session.now)
  count = camp.headcount.ceil_div(@people_per_tent)

  <g id="site-{camp.site + 1}" transform="translate({at.0} {at.1})">
    for tent in reverse 0..count {
      // A tent takes its color from its last person, so that a few who are left out still show.
      last = min((tent + 1) * @people_per_tent, camp.headcount)
      row = tent / tents_per_row
      in_row = min(tents_per_row, count - row * tents_per_row)
      <g
        class="tent"
        class.fed={last <= camp.fed}
        class.coming={camp.fed < last <= has}
        class.hungry={last > has and is_open}
        transform="translate({tent % tents_per_row * 22 - (in_row - 1) * 11} {-8 - row * 17})"
      >
        <path class="canvas" d="M-10 0V-6L0-15 10-6V0Z"/>
        <path class="door" d="M-3.5 0 0-9 3.5 0Z"/>
      </g>
    }

    // A sign is HTML, so that a long name can wrap.
    <foreignObject x={-@layout.sign_width / 2} y="-3" width={@layout.sign_width} height="74">
      <div class="sign">
        <p class="name" class.long={name.char_count() > 10}>
          "{name} · {camp.headcount.with_commas()}"
        </p>
        <p class="state">{state(camp, sitting, session.now, session.kitchen.holding)}</p>
      </div>
    </foreignObject>
  </g>
}

fn state(camp: Camp, sitting: Sitting, now: Minute, holding: Holding) -> Text {
  is_open = sitting.is_open(now)
  in_time = camp.loads.filter(it => it.is_in_time(sitting, holding))
  here = in_time.filter(it => it.arrives_at <= now).sum(it => it.food.portions)
  on_road = in_time.filter(it => it.arrives_at > now).sum(it => it.food.portions)
  lost = camp.unserved() - here - on_road
  var parts = List<Text>()
  if is_open and camp.headcount > 0 {
    parts.push(
      if camp.waiting() == 0 { "All fed" } else { "{camp.waiting().with_commas()} waiting" }
    )
  }

  if here > 0 {
    parts.push("{here.with_commas()} {if is_open { "spare" } else { "delivered" }}")
  }

  if on_road > 0 { parts.push("{on_road.with_commas()} coming") }
  if lost > 0 and parts.size < 2 { parts.push("{lost.with_commas()} won't make it") }
  if parts.is_empty() { "{words.span(camp.travel)} away" } else { parts.join(", ") }
}

data Van { load: Load, at: Point }

// Loads that left together, or would be drawn on top of each other, share a van.
fn vans(camp: Camp, now: Minute, pitch: Pitch, map: Layout) -> List<Van> {
  var all = List<Van>()
  for load in camp.loads.filter(it => it.arrives_at > now).sorted_by(it => it.sent_at) {
    progress = F64(now - load.sent_at) / F64(load.arrives_at - load.sent_at)

    // It starts outside the kitchen's yard, where the roads have parted.
    at = map.along(pitch.road, 0.36 + (pitch.stop - 0.36) * progress)
    if edit all.first_where(it => (it.at.0 - at.0).abs() < 44.0 and (it.at.1 - at.1).abs() < 25.0)
        is some(van) {
      van.load.food.portions += load.food.portions
    } else {
      all.push(Van { load, at })
    }
  }

  all
}

view Vehicle(van: Van) {
  (load, (x, y)) = (van.load, van.at)

  <g class="vehicle van food-{load.food.recipe.name}" style.translate="{x}px {y}px">
    <path class="cab" d="M12-11H19L24-4V3H12Z"/>
    <rect class="box" x="-19" y="-16" width="32" height="19" rx="3"/>
    <circle cx="-10" cy="5" r="3.5"/>
    <circle cx="16" cy="5" r="3.5"/>
    <text x="-3" y="-2.5">{load.food.portions.with_commas()}</text>
  </g>
}

view Truck(delivery: Delivery, road: Road) {
  away = F64(min(delivery.due - session.now, last_stretch)) / F64(last_stretch)
  (x, y) = @layout.along(road, 0.2 + 0.6 * away)

  <g
    class="vehicle truck"
    class.late={delivery.due > delivery.promised}
    style.translate="{x}px {y}px"
  >
    <path class="cab" d="M14-14H23L29-5V3H14Z"/>
    <rect class="tank tank-{delivery.supply.name}" x="-27" y="-17" width="40" height="19" rx="9"/>
    <circle cx="-16" cy="5" r="4"/>
    <circle cx="20" cy="5" r="4"/>
    <foreignObject x="-47" y="13" width="94" height="40">
      <p class="sign state">"{delivery.supply.label} {words.time(delivery.due)}"</p>
    </foreignObject>
  </g>
}
