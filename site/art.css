/* The colors of the drawings, which are the same by day and by night. */
.sprites { position: absolute; width: 0; height: 0; }
.mirrored { transform: scaleX(-1); }
.pointing-down { rotate: 90deg; }
.pointing-left { rotate: 180deg; }
.pointing-up { rotate: -90deg; }

.inked { stroke: var(--ink, #4a2f23); stroke-width: 3; stroke-linecap: round; stroke-linejoin: round; }
.tail, .handle, .strands, .twine, .shine, .tuft, .rail, .rail-edge { fill: none; }
.dots { stroke-width: 5; }

.skin { fill: var(--skin, #ffb9c4); }
.snout { fill: var(--snout, #f78fa7); }
.cheek { fill: var(--snout, #f78fa7); stroke: none; opacity: 0.6; }

.egg { fill: #fffdf5; }
.yolk { fill: #ff9d14; }
.legs { fill: none; stroke: #d97406; stroke-width: 5; }
.straw { fill: #c9914d; }
.hollow { fill: #82552d; }
.strands { stroke: #96691f; stroke-width: 2.5; }
.hay { fill: #ecc34b; }
.hay-top { fill: #f9e08a; }
.twine { stroke: #b5482f; stroke-width: 4; }
.tin { fill: #6fa8d6; }
.tin-inside { fill: #39678f; }
.shine { stroke: #ffffffb0; stroke-width: 5; }
.paint { fill: #fff8ea; }
.wood { fill: #a06b3f; }
.cut-wood { fill: #dcb27c; }
.water { fill: #8fd6ea; }
.leaves { fill: #3f8f4e; }
.apples { stroke: #f0604d; stroke-width: 11; }
.enamel { fill: #d2483c; }
.plate { fill: #e4e9ec; }
.needle { stroke: #d2483c; }

.grass { fill: #b4d97f; }
.mown { fill: #a8d172; }
.tuft { stroke: #8aba58; stroke-width: 2.5; stroke-linecap: round; }
.meadow { fill: #8cc063; }
.hills { fill: #a9d48d; }
.sky { fill: #cdeaf5; }
.cloud { fill: #fff; }
.sun { fill: #ffe28a; }
.rail-edge { stroke: #4a2f23; stroke-width: 13; }
.rail { stroke: #c0905a; stroke-width: 7; }

.ghost-piglet { --skin: #d9c9ff; --snout: #b79cf7; --ink: #5b36bd; opacity: 0.72; }
.trail { stroke: #8a5a36; stroke-width: 8; stroke-linecap: round; stroke-dasharray: 0 20; }

.crash {
  fill: #ffb340;
  stroke: #4a2f23;
  stroke-width: 7;
  stroke-linejoin: round;
  paint-order: stroke;
  font: 800 34px var(--font-sans);
  text-anchor: middle;
}

@media (prefers-reduced-motion: no-preference) {
  .crash { animation: pop 0.15s ease-out; }
}

@keyframes pop { from { scale: 0.3; } }
