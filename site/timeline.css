/* There are 31 moments, so the last is alone in its row, and the footnote takes the rest of that. */
.sheet { display: grid; grid-template-columns: repeat(6, minmax(0, 1fr)); grid-auto-flow: dense; gap: 7px; }
.timeline { display: contents; list-style: none; }

.footnote {
  grid-column: 2 / -1;
  display: grid;
  grid-template-columns: 1fr minmax(8.2rem, auto);
  align-content: center;
  align-items: center;
  gap: 0.4rem 0.75rem;
}

.remarks { grid-row: span 2; padding-inline-start: 0.5rem; }
.footnote p { margin: 0; }
.footnote .key { display: flex; align-items: center; gap: 0.3rem; font-size: 0.82rem; color: var(--muted-foreground); }
.footnote .key .sprite { width: 1.6rem; height: 1.6rem; }
.footnote .hint { color: var(--gold); font-weight: 700; }
.advice { display: flex; align-items: center; }
.advice button { flex: 1 0 auto; }

/* A hint takes a row of its own, so it covers nothing. It's ordered just after its first step, and
   the dense grid fills that step's row with the later ones. Its button keeps the focus, since
   nothing moves in the document. */
.footnote.hinting { display: contents; }
.hinted ~ li, .hinting > * { order: 1; }
.hinting .remarks { grid-column: 2 / -1; grid-row: auto; align-self: center; }
.hinting .restore-all { grid-column: 2 / -1; justify-self: start; margin-inline-start: 0.5rem; }
.hinting .save-warning { order: 0; grid-column: 1 / -1; }
.hinting .advice button { flex: none; }

.hinting .advice {
  order: 0;
  grid-column: 1 / -1;
  justify-content: space-between;
  gap: 0.6rem;
  padding: 0.35rem 0.35rem 0.35rem 0.7rem;
  border: 2px solid var(--gold);
  border-radius: var(--radius);
  background: color-mix(in srgb, #ffc531 14%, var(--leaf));
}

/* A refusal takes a row in the same way, under its step. Its margin on top is tall enough to bring
   that step's scissors into sight with it. */
.refused-step { grid-column: 1 / -1; margin: 0; }

.refused-step #strike-refusal {
  padding: 0.4rem 0.6rem;
  border: 2px solid;
  border-radius: var(--radius);
  background: var(--leaf);
  scroll-margin-block: calc(var(--sticky-yard, 0px) + 2.8rem) var(--save-warning-room, 1.25rem);
}

/* The room to spare keeps a hint in sight when the caption above it gains or loses a line. */
.moment, .advice { scroll-margin-block: 2.5rem; }

.moment {
  --bar-height: 1.6rem;
  position: relative;
  align-self: start;
  margin: 0;
  border: 1px solid var(--edge);
  border-radius: 8px;
  background: var(--leaf);
}

.moment.changed { border-color: var(--new); background: color-mix(in srgb, var(--new) 22%, var(--leaf)); }
.moment.hinted { outline: 3px dashed var(--gold); outline-offset: 1px; background: color-mix(in srgb, #ffc531 40%, var(--leaf)); }
.moment.showing { box-shadow: 0 0 0 3px var(--foreground); }

.moment .thumbnail { display: block; width: 100%; min-height: 0; padding: 0; border-radius: 7px 7px 0 0; overflow: hidden; }

/* The piglet is drawn larger than life here, so that it's the first thing that the eye finds. */
.thumbnail svg > .piglet use { scale: 1.45; --skin: #ff9db3; }
.thumbnail .ghost-piglet { --skin: #9c7cf0; --snout: #9c7cf0; opacity: 0.85; }

.moment .strike, .start-label {
  display: flex;
  align-items: center;
  gap: 0.3rem;
  width: 100%;
  min-height: var(--bar-height);
  padding: 0 0.4rem;
  border-radius: 0 0 7px 7px;
  font-size: 0.85rem;
}

.start-label { font-weight: 700; }
.strike svg { width: 0.95rem; height: 0.95rem; }
.strike .tool { margin-inline-start: auto; color: var(--primary-text); }
.moment .strike:hover { background: var(--primary); color: var(--primary-foreground); }
.moment .strike:hover .tool { color: inherit; }

.sticker, .flag {
  position: absolute;
  padding: 0 0.35rem;
  border-radius: 5px;
  font-size: 0.7rem;
  font-weight: 700;
  line-height: 1.4;
  pointer-events: none;
}

.sticker { top: -5px; right: -3px; rotate: 4deg; }
.flag { top: -6px; left: -3px; display: flex; align-items: center; gap: 0.2rem; background: #6a45c9; color: #fff; }
.flag svg { width: 0.75rem; height: 0.75rem; rotate: 90deg; }

/* A sticker keeps out of the way of the piglet, and of a flag. */
.piglet-is-high .sticker, .flag + .sticker { top: auto; bottom: calc(var(--bar-height) + 1px); }

.smash { background: #ff9d14; color: #40210a; box-shadow: 0 0 0 1.5px #4a2f23; }
.bump { background: #fffdf5; color: #6b5144; font-weight: 400; box-shadow: 0 0 0 1px #bfa98a; }

.moment.struck { border-color: var(--cut); }
.struck .thumbnail { position: relative; }
.struck .thumbnail svg { filter: grayscale(1); opacity: 0.4; }
.struck .strike { color: var(--cut); }
.struck.hinted .strike { color: var(--foreground); }
.struck .strike b { text-decoration: line-through; }

.struck .thumbnail::after {
  --stroke: transparent calc(50% - 3px), var(--cut) calc(50% - 2px) calc(50% + 2px), transparent calc(50% + 3px);
  content: "";
  position: absolute;
  inset: 14%;
  background: linear-gradient(to top right, var(--stroke)), linear-gradient(to top left, var(--stroke));
}
