// The made-up valley that the map is drawn on, and where its roads run.
import ../rules/camp { max_sites }

pub type Point = (F64, F64)

// A road curves from the kitchen toward `bend`, and on to `end`.
pub data Road { bend: Point, end: Point }

// A site's place on the map. Its vans go only `stop` of the way, to keep clear of its sign.
pub data Pitch { at: Point, road: Road, stop: F64 }

// The pitches are for the nearest site first. `tents` is the most that one has room for.
pub data Layout {
  width: Int,
  height: Int,
  kitchen_at: Point,
  pitches: [Pitch; max_sites],
  tents: Int,
  sign_width: Int,
  water_road: Road,
  stores_road: Road,
}

pub const wide = Layout {
  width: 800,
  height: 420,
  kitchen_at: (235.0, 232.0),
  pitches: [
    at_end_of((275.0, 150.0), (205.0, 90.0), 0.5),
    at_end_of((270.0, 345.0), (425.0, 348.0), 0.56),
    at_end_of((410.0, 205.0), (440.0, 95.0), 0.6),
    at_end_of((520.0, 215.0), (650.0, 345.0), 0.66),
    at_end_of((660.0, 240.0), (692.0, 105.0), 0.68),
  ],
  tents: 32,
  sign_width: 208,
  water_road: Road { bend: (190.0, 350.0), end: (-10.0, 345.0) },
  stores_road: Road { bend: (150.0, 255.0), end: (-10.0, 205.0) },
}

// For a phone, on which the wide map's signs would be too small to read.
pub const tall = Layout {
  width: 360,
  height: 580,
  kitchen_at: (46.0, 290.0),
  pitches: [in_column(0), in_column(1), in_column(2), in_column(3), in_column(4)],
  tents: 16,
  sign_width: 176,
  water_road: Road { bend: (56.0, 440.0), end: (50.0, 590.0) },
  stores_road: Road { bend: (60.0, 70.0), end: (48.0, -10.0) },
}

fn at_end_of(bend: Point, end: Point, stop: F64) -> Pitch {
  Pitch { at: end, road: Road { bend, end }, stop }
}

fn in_column(row: Int) -> Pitch {
  y = 46.0 + 114.0 * F64(row)
  Pitch {
    at: (268.0, y),
    road: Road { bend: (135.0, y + 16.0), end: (190.0, y + 16.0) },
    stop: 0.68,
  }
}

// The point that's a fraction of the way along a road, from the kitchen.
pub fn Layout.along(self, road: Road, fraction: F64) -> Point {
  between(
    between(@kitchen_at, road.bend, fraction),
    between(road.bend, road.end, fraction),
    fraction,
  )
}

fn between(a: Point, b: Point, fraction: F64) -> Point {
  (a.0 + (b.0 - a.0) * fraction, a.1 + (b.1 - a.1) * fraction)
}

pub view RoadLine(from: Point, road: Road, is_slow: Bool = false) {
  <path
    class="road"
    class.slow={is_slow}
    d="M{from.0} {from.1}Q{road.bend.0} {road.bend.1} {road.end.0} {road.end.1}"
  />
}

const trees: List<(Int, Int)> = [
  (762, 262), (738, 246), (778, 292), (756, 318), (780, 350), (712, 262), (760, 378), (530, 352),
  (548, 378), (524, 388), (322, 62), (338, 142), (318, 122), (560, 150), (584, 166), (30, 60),
  (22, 112), (200, 378), (228, 366), (252, 384), (772, 204),
]

// The hills and the river run on past the map, for when the panels beside it are taller.
pub view Terrain() {
  <rect class="ground" width="800" height="420"/>
  <path class="far-hills" d="M440-240Q440-120 470 0 500 120 600 172T800 226V-240Z"/>
  <path class="hills" d="M545-240Q545-100 560 0 575 100 650 140T800 168V-240Z"/>
  <path class="peak" d="M528 74 562 22 582 50 596 34 624 74ZM736 52 766 10 800 52Z"/>
  <path class="snow" d="M552 37 562 22 573 37 563 33ZM756 24 766 10 777 24 767 20Z"/>
  <path class="field" d="M0 250 70 262 64 312 0 304ZM470 258 540 280 520 318 462 300Z"/>
  <path
    class="river"
    d="M60-240C40-160 100-100 70-10S130 150 108 230 150 340 126 430 150 560 130 660"
  />
  for i, tree in trees key i {
    <g transform="translate({tree.0} {tree.1})">
      <path class="trunk" d="M0 0V11"/>
      <circle class="crown" r="7.5"/>
    </g>
  }
}

pub view KitchenTent(at: Point) {
  <g transform="translate({at.0} {at.1})">
    <ellipse class="yard" cy="8" rx="56" ry="26"/>
    <path class="wall" d="M-34-12H34V16H-34Z"/>
    <path class="roof" d="M-42-10-24-34H24L42-10Z"/>
    <path class="wall" d="M-25-10-14-34H-5L-8-10ZM8-10 5-34H14L25-10Z"/>
    <text y="8">"Kitchen"</text>
  </g>
}
