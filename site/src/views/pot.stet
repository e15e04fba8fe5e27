// A drawing of a copper cauldron on its burner.
import ../rules/cauldron { Cauldron, cauldron_size }
import ../rules/clock { Minute }

// Where the beans and flakes of pepper float, from the middle of the food.
const bits: List<(Int, Int)> = [
  (-34, 0), (-24, -4), (-20, 4), (-9, -1), (-4, 6), (2, -6), (9, 2), (18, -3), (22, 5), (33, 0),
]

pub view Pot(cauldron: Cauldron, now: Minute) {
  <svg viewBox="0 0 160 124" aria-hidden="true">
    <ellipse class="shadow" cx="80" cy="118" rx="54" ry="5"/>
    <path class="stand" d="M46 94 38 117M114 94 122 117M42 110H118"/>
    if cauldron is :filled(food) and now < food.ready_at {
      for x in [56, 68, 80, 92, 104] {
        <g transform="translate({x} 109)"><path class="flame" d="M0 0Q-9-5 0-20Q9-5 0 0"/></g>
      }
    }
    <path class="handle" d="M28 48C8 44 8 68 27 64M132 48C152 44 152 68 133 64"/>
    <path class="body" d="M28 38C20 70 26 98 58 99H102C134 98 140 70 132 38Z"/>
    <path class="shade" d="M132 38C140 70 134 98 102 99H84C112 92 120 70 115 42Z"/>
    <path class="shine" d="M36 58Q34 76 44 87"/>
    <path class="band" d="M27 60Q80 80 133 60"/>
    <ellipse class="rim" cx="80" cy="38" rx="54" ry="14"/>
    match cauldron {
      :empty => {}
      :soaking(portions, _) => <g class="food-soaking"><Contents portions={portions}/></g>
      :filled(food) => {
        <g class="food-{food.recipe.name}"><Contents portions={food.portions}/></g>
        <path class="steam" d="M60 30q-7-7 0-13t0-13M80 28q-7-7 0-13t0-13M100 30q-7-7 0-13t0-13"/>
      }
    }
  </svg>
}

// A smaller batch sits lower, so less of its surface shows.
view Contents(portions: Int) {
  scale = 0.6 + 0.4 * F64(portions) / F64(cauldron_size)

  <g transform="translate(80 {50.0 - 12.0 * scale}) scale({scale})">
    <ellipse class="surface" rx="51" ry="12"/>
    for i, bit in bits key i {
      <ellipse class="bit" cx={bit.0} cy={bit.1} rx="3" ry="1.5"/>
    }
  </g>
}
