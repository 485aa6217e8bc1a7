// What lies around the yard in the large picture. None of it takes part in the game.
import ./grid
import ./motion { square_size }

const width = grid.columns * square_size
const height = grid.rows * square_size

pub const view_box = "-34 -112 {width + 68} {height + 146}"

pub view Scenery() {
  <rect class="sky" x="-34" y="-112" width={width + 68} height="100"/>
  <path class="cloud" d="M250 -80a12 12 0 0 1 16 -14a17 17 0 0 1 32 0a11 11 0 0 1 18 14z"/>
  <path class="cloud" d="M430 -70a9 9 0 0 1 12 -11a13 13 0 0 1 25 0a9 9 0 0 1 14 11z"/>
  <circle class="sun" cx="640" cy="-70" r="26"/>
  <path class="hills" d="M-34 -60q150 -30 300 4t250 -4t218 2v60h-768z"/>
  <rect class="meadow" x="-34" y="-36" width={width + 68} height={height + 70}/>
  <Barn/>
  <rect fill="url(#lawn)" width={width} height={height} rx="6"/>
  <Tufts/>
  <Fence/>
}

view Barn() {
  <g class="inked" transform="translate(96 -20)">
    <path class="tin" d="M62 0v-62a17 17 0 0 1 34 0v62z"/>
    <path class="enamel" d="M-62 0v-44l18 -26l44 -14l44 14l18 26v44z"/>
    <path class="paint" d="M-22 0v-40h44v40zM-8 -54v-14h16v14z"/>
    <path class="handle" d="M-22 0l44 -40M22 0l-44 -40"/>
  </g>
}

// The tufts are scattered by arithmetic, so that they stay put from one drawing to the next.
view Tufts() {
  for i in 0..22 {
    (x, y) = (20 + i * 263 % (width - 40), 24 + i * 151 % (height - 40))
    <path class="tuft" d="M{x} {y}l-4 -8m4 8v-11m0 11l5 -8"/>
  }
}

view Fence() {
  <rect class="rail-edge" x="-13" y="-13" width={width + 26} height={height + 26}/>
  <rect class="rail" x="-13" y="-13" width={width + 26} height={height + 26}/>
  for column in 0..=grid.columns {
    x = -13 + column * (width + 26) / grid.columns
    <FencePost x={x} y={-13}/>
    <FencePost x={x} y={height + 13}/>
  }
  for row in 1..grid.rows {
    y = -13 + row * (height + 26) / grid.rows
    <FencePost x={-13} y={y}/>
    <FencePost x={width + 13} y={y}/>
  }
}

view FencePost(x: Int, y: Int) {
  <rect class="inked cut-wood" x={x - 8} y={y - 12} width="16" height="24" rx="4"/>
}
