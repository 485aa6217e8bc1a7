.rosette { --ribbon: #5b9be0; flex: none; width: 2.6rem; height: auto; }
.rosette.gold { --ribbon: #ffc531; }
.ribbon { fill: var(--ribbon); }

/* The banner hangs in the sky, so that the repaired yard can still be seen. */
.banner {
  position: absolute;
  inset: 0.4rem 0.4rem auto;
  display: flex;
  align-items: center;
  gap: 0.7rem;
  padding: 0.3rem 0.7rem;
  border: 2px solid #4a2f23;
  border-radius: 12px;
  background: var(--leaf);
  box-shadow: 0 4px 14px #0003;
}

.banner p { display: grid; flex: 1; margin: 0; line-height: 1.3; }
.banner b { font: 700 1.25rem var(--font-heading); }

.confetti { position: absolute; inset: 0; overflow: hidden; pointer-events: none; }
.confetti i { position: absolute; top: -5%; width: 8px; height: 13px; border-radius: 2px; }

@media (prefers-reduced-motion: no-preference) {
  .banner { animation: pop 0.25s ease-out; }
  .confetti i { animation: fall 1.9s ease-in; }
}

@keyframes fall { to { top: 105%; transform: rotate3d(1, 2, 1, 900deg); } }
