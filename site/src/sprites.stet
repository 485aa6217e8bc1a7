// Every drawing that's used more than once. Each is centered on the origin, in a square that's 100
// across, and is placed with <use>. Their colors are in art.css.

pub view Sprites() {
  <svg class="sprites" aria-hidden="true">
    <defs>
      <pattern id="lawn" width="200" height="200" patternUnits="userSpaceOnUse">
        <rect class="grass" width="200" height="200"/>
        <path class="mown" d="M0 0h100v200h100v-100h-200z"/>
      </pattern>
      <Piglets/>
      <Nests/>
      <Movables/>
      <Fixtures/>
    </defs>
  </svg>
}

view Piglets() {
  <g id="piglet-side" class="inked">
    <path class="tail" d="M-33 -2q-11 0 -11 -9q1 -7 6 -4q4 5 -8 9"/>
    <path class="snout" d="M-12 16v15h9v-15zM16 16v15h9v-15z"/>
    <path class="skin" d="M-26 12v22h10v-18zM3 16v18h10v-18z"/>
    <ellipse class="skin" cx="-4" cy="2" rx="31" ry="23"/>
    <circle class="skin" cx="18" cy="-6" r="21"/>
    <path class="snout" d="M5 -18q-5 -14 0 -21q14 3 17 15"/>
    <ellipse class="snout" cx="37" cy="-1" rx="8" ry="10"/>
    <circle class="cheek" cx="17" cy="2" r="5.5"/>
    <path class="dots" d="M24 -11v1M39 -3v3"/>
  </g>
  <g id="piglet-front" class="inked">
    <path class="skin" d="M-19 16v19h11v-19zM8 16v19h11v-19z"/>
    <ellipse class="skin" cy="3" rx="31" ry="25"/>
    <path class="snout" d="M-24 -14q-9 -12 -5 -24q16 1 22 12zM24 -14q9 -12 5 -24q-16 1 -22 12z"/>
    <ellipse class="skin" cy="-5" rx="27" ry="24"/>
    <circle class="cheek" cx="-18" cy="1" r="5"/>
    <circle class="cheek" cx="18" cy="1" r="5"/>
    <ellipse class="snout" cy="3" rx="12" ry="9"/>
    <path class="dots" d="M-11 -12v1M11 -12v1M-4 2v2M4 2v2"/>
  </g>
  <g id="piglet-back" class="inked">
    <path class="snout" d="M-21 -20q-9 -11 -5 -22q15 1 20 11zM21 -20q9 -11 5 -22q-15 1 -20 11z"/>
    <ellipse class="skin" cy="-13" rx="24" ry="21"/>
    <path class="skin" d="M-20 16v19h11v-19zM9 16v19h11v-19z"/>
    <ellipse class="skin" cy="4" rx="30" ry="24"/>
    <path class="tail" d="M0 8q-9 -2 -7 -10q4 -6 9 -1q3 7 -4 6q10 4 13 -5"/>
  </g>
}

view Nests() {
  <g id="straw" class="inked">
    <path class="straw" d="M-38 8q38 16 76 0q-3 26 -38 26t-38 -26z"/>
    <path class="strands" d="M-28 19l14 6M-10 20l16 7M10 26l16 -7M-43 4l9 8M43 4l-9 8"/>
  </g>
  <g id="nest" class="inked">
    <ellipse class="hollow" cy="8" rx="38" ry="12"/>
    <path class="egg" d="M-13 -6c0 -12 6 -23 13 -23s13 11 13 23a13 13 0 0 1 -26 0z"/>
    <path class="egg" d="M-30 6c-2 -12 2 -24 9 -25s15 9 17 21a13 13 0 0 1 -26 4z"/>
    <path class="egg" d="M30 6c2 -12 -2 -24 -9 -25s-15 9 -17 21a13 13 0 0 0 26 4z"/>
    <use href="#straw"/>
  </g>
  <path id="shell" class="egg" d="M-13 -5l6 5l4 -7l6 7l4 -6l6 4q0 17 -13 17t-13 -20z"/>
  <g id="smashed-nest" class="inked">
    <use href="#straw" transform="translate(14 -24) rotate(-152) scale(0.72)"/>
    <path
      class="yolk"
      d="M-30 -8q-22 -8 -17 -20q8 -8 20 6q6 4 6 -8q4 -16 14 -2q4 10 14 6q14 -4 14 6q2 6 14 2q16 0 12 12q-4 6 -12 8q-4 6 8 14q10 14 -4 16q-8 0 -14 -4q-8 0 -8 10q-4 16 -14 4q-4 -12 -12 -6q-18 14 -22 2q0 -6 6 -14q0 -6 -12 -6q-14 -6 -4 -14q14 -4 11 -12z"
    />
    <path class="shine" d="M-10 -6q6 -6 14 -4"/>
    <use href="#shell" transform="translate(-27 12) rotate(40)"/>
    <use href="#shell" transform="translate(24 13) rotate(-125) scale(0.9)"/>
    <use href="#shell" transform="translate(-20 -30) rotate(150) scale(0.7)"/>
  </g>
}

view Movables() {
  <g id="bale" class="inked">
    <rect class="hay" x="-39" y="-32" width="78" height="66" rx="10"/>
    <path class="hay-top" d="M-39 -10v-12q0 -10 10 -10h58q10 0 10 10v12z"/>
    <path
      class="strands"
      d="M-32 2h8M-9 0h14M26 6h7M-33 20h7M-5 12h13M-10 24h11M25 22h7M-8 -21h15"
    />
    <path class="twine" d="M-18 -32v66M18 -32v66"/>
  </g>
  <g id="bucket" class="inked">
    <path class="handle" d="M-27 -14q0 -26 27 -26t27 26"/>
    <path class="tin" d="M-28 -14l7 41q21 12 42 0l7 -41z"/>
    <path class="shine" d="M-16 3l3 20"/>
    <ellipse class="tin-inside" cy="-14" rx="28" ry="9"/>
  </g>

  <g id="goose" class="inked">
    <path class="legs" d="M-8 22v13h9M6 22v13h9"/>
    <path class="yolk" d="M24 -35l15 6l-14 5z"/>
    <path
      class="egg"
      d="M-36 -6q12 8 26 2q14 -4 15 -10v-14a11 11 0 0 1 22 -1q0 6 -7 10q8 14 6 24q-4 20 -28 20q-28 0 -34 -31z"
    />
    <path class="handle" d="M-18 7q10 13 26 2"/>
    <path class="dots" d="M17 -31h0"/>
  </g>

  // This shows which way a goose will go next.
  <path id="pointer" class="inked yolk" d="M44 -10l12 10l-12 10z"/>

  // A gate is the exception: the origin is its post, and it reaches over the square to the right.
  <g id="gate" class="inked">
    <path class="paint" d="M8 -19h130v9h-130zM8 -4.5h130v9h-130zM8 10h130v9h-130z"/>
    <path class="paint" d="M22 13l104 -35l3 9l-104 35z"/>
    <path class="paint" d="M16 -24h12v48h-12zM130 -24h12v48h-12z"/>
  </g>
}

view Fixtures() {
  // This is a gate on its post, shrunk to fit one square.
  <g id="hinged" transform="translate(-36 0) scale(0.62)"><use href="#gate"/><use href="#post"/></g>
  <g id="post" class="inked">
    <circle class="wood" r="24"/>
    <circle class="cut-wood" r="14"/>
    <path class="dots" d="M0 0h0"/>
  </g>
  <g id="tree" class="inked">
    <path class="wood" d="M-8 10v20l-6 8h28l-6 -8v-20z"/>
    <path
      class="leaves"
      d="M-26 16a19 19 0 0 1 -10 -34a21 21 0 0 1 24 -22a21 21 0 0 1 34 4a20 20 0 0 1 16 22a18 18 0 0 1 -14 30q-24 10 -50 0z"
    />
    <path class="apples" d="M-22 -6h0M2 -26h0M20 -2h0M-2 6h0"/>
  </g>
  <g id="trough" class="inked">
    <path class="wood" d="M-34 18v16h10v-16zM24 18v16h10v-16z"/>
    <path class="wood" d="M-44 -6l6 30h76l6 -30l-6 -18h-76z"/>
    <path class="water" d="M-37 -6l4 -12h66l4 12z"/>
    <path class="handle" d="M-44 -6h88M-40 9h80"/>
  </g>
  <g id="scale" class="inked">
    <rect class="enamel" x="-46" y="-26" width="92" height="70" rx="12"/>
    <rect class="plate" x="-37" y="-17" width="74" height="50" rx="7"/>
    <circle class="enamel" cx="-30" cy="-32" r="19"/>
    <circle class="egg" cx="-30" cy="-32" r="12"/>
    <path class="needle" d="M-30 -32l5 -8"/>
  </g>
}
