// Win's sketch of a climb. Only the route is in red.
import ../notebook/page { Page }
import ../picture/sketch { sketch_of }
import ../rules/climb { splits_cm }
import ../rules/grid

pub view RouteSketch(its: Page) {
  live outlines = sketch_of(its.climb)
  live exit = its.climb.marks().last() else grid.egg

  <svg
    class="sketch"
    viewBox="0 20 300 580"
    role="img"
    aria-label="Win’s sketch of {its.name()}’s route from the egg to daylight"
  >
    <Sun x={if @exit.x < 120 { 258 } else { 38 }}/>
    <path class="ash" d="M0 100Q40 97 80 100T160 100 230 100 300 99L298 596Q150 601 2 596Z"/>
    <path class="surface" d="M0 100Q40 97 80 100T160 100 230 100 300 99"/>
    <path class="stones" d={@outlines.stones}/>
    <path class="pores" d={@outlines.pores}/>
    <path class="roots" d={@outlines.roots}/>
    for cm in splits_cm {
      row = grid.egg.y - cm * grid.cells_per_cm
      <path class="mark" d="M0 {row}H300"/>
      <text x="5" y={row - 5}>"{cm} cm"</text>
    }
    <g class="egg" transform="translate({grid.egg.x} {grid.egg.y})">
      <path d="M-15 -2l6 5 5 -6 5 6 5 -6 4 5 5 -4C17 26 -17 26 -15 -2Z"/>
      <path d="M24 18l-1 -6 6 1 0 -6 6 1 2 -6C54 14 40 30 24 18Z"/>
    </g>
    <path class="route" d={@outlines.route}/>
    <Fledgling x={@exit.x}/>
  </svg>
}

view Sun(x: Int) {
  <g class="sun" transform="translate({x} 52)">
    <circle r="12"/>
    <path d="M0 -17v-7M0 17v7M-17 0h-7M17 0h7M-12 -12l-5 -5M12 12l5 5M12 -12l5 -5M-12 12l-5 5"/>
  </g>
}

// Over the hole, with its feet still hanging down.
view Fledgling(x: Int) {
  <g class="bird" transform="translate({x} 52)">
    <path
      class="feet"
      d="M-4 10L-8 25M-8 25l-14 8M-8 25l-5 15M-8 25l6 12M-8 25l-7 -2M5 10L10 24M10 24l-3 15M10 24l9 13M10 24l15 5M10 24l-6 3"
    />
    <path d="M-4 -4Q-14 -26 -29 -22Q-24 -18 -26 -14Q-20 -12 -21 -8Q-14 -6 -12 0Z"/>
    <path d="M-17 3Q-10 -10 4 -8Q6 -19 15 -17Q22 -15 21 -9L28 -6 20 -3Q17 13 0 13Q-10 13 -17 3Z"/>
    <path d="M3 0Q-1 -22 -13 -27Q-11 -20 -14 -17Q-9 -13 -11 -9Q-6 -5 -6 2"/>
    <circle class="eye" cx="15" cy="-10" r="1.6"/>
  </g>
}
