// The made-up valley that the map is drawn on, and where its roads run.
import ../rules/camp { SiteId, max_sites }
import ../rules/recipes { Supply }

pub type Point = (F64, F64)

pub const kitchen_at: Point = (235.0, 232.0)

// A road curves from the kitchen toward `bend`, and on to `end`.
pub data Road { bend: Point, end: Point }

const site_roads: [Road; max_sites] = [
  Road { bend: (275.0, 150.0), end: (205.0, 100.0) },
  Road { bend: (270.0, 345.0), end: (425.0, 348.0) },
  Road { bend: (410.0, 205.0), end: (440.0, 105.0) },
  Road { bend: (520.0, 215.0), end: (650.0, 345.0) },
  Road { bend: (660.0, 240.0), end: (695.0, 105.0) },
]

pub fn road_to(site: SiteId) -> Road { site_roads[site] }

pub fn road_for(supply: Supply) -> Road {
  if supply == :water {
    Road { bend: (190.0, 350.0), end: (-10.0, 345.0) }
  } else {
    Road { bend: (150.0, 255.0), end: (-10.0, 205.0) }
  }
}

// The point that's a fraction of the way along, from the kitchen.
pub fn Road.at(self, fraction: F64) -> Point {
  between(between(kitchen_at, @bend, fraction), between(@bend, @end, fraction), fraction)
}

fn between(a: Point, b: Point, fraction: F64) -> Point {
  (a.0 + (b.0 - a.0) * fraction, a.1 + (b.1 - a.1) * fraction)
}

pub view RoadLine(road: Road, is_slow: Bool = false) {
  <path
    class="road"
    class.slow={is_slow}
    d="M{kitchen_at.0} {kitchen_at.1}Q{road.bend.0} {road.bend.1} {road.end.0} {road.end.1}"
  />
}

const trees: List<(Int, Int)> = [
  (762, 262), (738, 246), (778, 292), (756, 318), (780, 350), (712, 262), (760, 378), (530, 352),
  (548, 378), (524, 388), (322, 62), (338, 142), (318, 122), (560, 150), (584, 166), (30, 60),
  (22, 112), (200, 378), (228, 366), (252, 384), (772, 204),
]

pub view Terrain() {
  <rect class="ground" width="800" height="400"/>
  <path class="far-hills" d="M470 0Q500 120 600 172T800 226V0Z"/>
  <path class="hills" d="M560 0Q575 100 650 140T800 168V0Z"/>
  <path class="peak" d="M528 74 562 22 582 50 596 34 624 74ZM736 52 766 10 800 52Z"/>
  <path class="snow" d="M552 37 562 22 573 37 563 33ZM756 24 766 10 777 24 767 20Z"/>
  <path class="field" d="M0 250 70 262 64 312 0 304ZM470 258 540 280 520 318 462 300Z"/>
  <path class="river" d="M70-10C40 80 130 150 108 230S150 340 128 410"/>
  for i, tree in trees key i {
    <g transform="translate({tree.0} {tree.1})">
      <path class="trunk" d="M0 0V11"/>
      <circle class="crown" r="7.5"/>
    </g>
  }
}

pub view KitchenTent() {
  <g transform="translate({kitchen_at.0} {kitchen_at.1})">
    <ellipse class="yard" cy="8" rx="56" ry="26"/>
    <path class="wall" d="M-34-12H34V16H-34Z"/>
    <path class="roof" d="M-42-10-24-34H24L42-10Z"/>
    <path class="wall" d="M-25-10-14-34H-5L-8-10ZM8-10 5-34H14L25-10Z"/>
    <text y="8">"Kitchen"</text>
  </g>
}
