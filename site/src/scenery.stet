// What lies around the yard in the large picture. None of it takes part in the game.
import ./grid
import ./motion { square_size }

const width = grid.columns * square_size
const height = grid.rows * square_size

// The picture has a margin round the lawn, and more room on top for the sky. page.css lays the page
// out by the same sizes.
const margin = 34
const headroom = 112
const picture_width = width + 2 * margin
const picture_height = headroom + height + margin

pub const view_box = "{-margin} {-headroom} {picture_width} {picture_height}"

pub view Scenery() {
  <rect class="sky" x={-margin} y={-headroom} width={picture_width} height="100"/>
  <path class="cloud" d="M250 -80a12 12 0 0 1 16 -14a17 17 0 0 1 32 0a11 11 0 0 1 18 14z"/>
  <path class="cloud" d="M430 -70a9 9 0 0 1 12 -11a13 13 0 0 1 25 0a9 9 0 0 1 14 11z"/>
  <circle class="sun" cx="640" cy="-70" r="26"/>
  <path class="hills" d="M-34 -60q150 -30 300 4t250 -4t218 2v60h-768z"/>
  <rect class="meadow" x={-margin} y="-36" width={picture_width} height={height + 70}/>
  <Barn/>
  <rect fill="url(#lawn)" width={width} height={height} rx="6"/>
  <Tufts/>
  <Fence/>
}

view Barn() {
  <g class="inked" transform="translate(96 -20)">
    <path class="tin" d="M62 0v-62a17 17 0 0 1 34 0v62z"/>
    <path class="enamel" d="M-62 0v-44l18 -26l44 -14l44 14l18 26v44z"/>
    <path class="paint" d="M-22 0v-40h44v40zM-8 -54v-14h16v14z"/>
    <path class="handle" d="M-22 0l44 -40M22 0l-44 -40"/>
  </g>
}

// The tufts are scattered by arithmetic, so that they stay put from one drawing to the next.
view Tufts() {
  for i in 0..22 {
    (x, y) = (20 + i * 263 % (width - 40), 24 + i * 151 % (height - 40))
    <path class="tuft" d="M{x} {y}l-4 -8m4 8v-11m0 11l5 -8"/>
  }
}

view Fence() {
  <rect class="rail-edge" x="-13" y="-13" width={width + 26} height={height + 26}/>
  <rect class="rail" x="-13" y="-13" width={width + 26} height={height + 26}/>
  for column in 0..=grid.columns {
    x = -13 + column * (width + 26) / grid.columns
    <FencePost x={x} y={-13}/>
    <FencePost x={x} y={height + 13}/>
  }
  for row in 1..grid.rows {
    y = -13 + row * (height + 26) / grid.rows
    <FencePost x={-13} y={y}/>
    <FencePost x={width + 13} y={y}/>
  }
}

view FencePost(x: Int, y: Int) {
  <rect class="inked cut-wood" x={x - 8} y={y - 12} width="16" height="24" rx="4"/>
}
