/* The large picture's sizes, in its own units, as scenery.stet draws it. The layout goes by its width
   over its height, to two places. */
:root {
  --picture-width: 768;
  --picture-height: 646;
  --picture-margin: 34;
  --picture-headroom: 112;
  --picture-ratio: round(var(--picture-width) / var(--picture-height), 0.01);
}

html, body { background: var(--paper); }
.page { max-width: 1560px; margin: 0 auto; padding: 0 1.5rem 1rem; outline: none; }
button:not(.primary, .ghost, .plain) { border: 1px solid var(--edge); background: var(--leaf); color: var(--foreground); }
button:not(.primary, .ghost, .plain, :disabled):hover { border-color: var(--primary); }

/* The drawings that several parts of the page share. */
.sprite { width: 2rem; height: 2rem; flex: none; }
.miniature { display: block; width: 100%; height: auto; }
.arrow { display: flex; }
.arrow.down { rotate: 90deg; }
.arrow.left { rotate: 180deg; }
.arrow.up { rotate: -90deg; }

.masthead { display: flex; align-items: center; gap: 0.6rem; padding: 0.6rem 0; }
.masthead > .sprite { width: 2.8rem; height: 2.8rem; }
.masthead h1 { margin: 0; font-size: 1.7rem; white-space: nowrap; }
.masthead p { flex: 1; margin: 0.3rem 0.5rem 0; color: var(--muted-foreground); }

.refusal { margin: 0; color: var(--cut); font-weight: 700; }
.broken-link { margin: 0 0 0.6rem; border: 2px solid var(--gold); font-weight: 600; }

/* The yard's column is narrow enough to fit the window's height, along with the masthead, the title
   and the controls. But it stays wide enough for those controls, and leaves the timeline over half. */
main {
  --around-picture: 16rem;
  --fitting-width: calc((100dvh - var(--around-picture)) * var(--picture-ratio));
  display: grid;
  grid-template-columns: minmax(0, min(46%, max(26rem, var(--fitting-width)))) minmax(0, 1fr);
  gap: 1.5rem;
  align-items: start;
}

.story, .history, .theater { display: grid; grid-template-columns: minmax(0, 1fr); gap: 0.6rem; }

/* The column sticks by its foot, so if it's taller than the window, what scrolls away is the title,
   and not the controls. Its least height keeps it at the top of a window that has room to spare. */
.story { position: sticky; bottom: 1rem; align-self: end; align-content: start; min-height: min(100%, 100dvh - 1.5rem); }
.story hgroup { min-height: 3.9rem; align-content: center; }
.story h2 { margin: 0; font-size: 1.35rem; white-space: pre-wrap; overflow-wrap: anywhere; outline: none; }
.story hgroup p { margin: 0; }

.proscenium { position: relative; }
.stage { display: block; width: 100%; border-radius: 14px; }

.transport { display: flex; align-items: center; gap: 0.25rem; }
.transport input { flex: 1; min-width: 0; }
.transport .play { min-width: 6.5rem; }

.narrator { display: flex; align-items: center; gap: 0.6rem; min-height: 3rem; }
.caption { display: flex; flex: 1; gap: 0.6rem; align-items: baseline; margin: 0; }
.caption b { flex: none; min-width: 3.6rem; }
#strike-refusal { flex: 1; font-size: 0.85rem; line-height: 1.15; }
.strike-this { flex: none; min-width: 10.5rem; }

.scoreboard { display: grid; grid-template-columns: repeat(3, auto); gap: 0.5rem; margin: 0; }
.scoreboard > div { padding: 0.3rem 0.7rem; border: 1px solid var(--edge); border-radius: var(--radius); background: var(--leaf); }
.scoreboard dt { font-size: 0.78rem; color: var(--muted-foreground); }
.scoreboard dd { display: flex; align-items: center; gap: 0.45rem; min-height: 2rem; margin: 0; font-weight: 600; }
.scoreboard .met { border-color: var(--good); background: color-mix(in srgb, #5fbf6d 18%, var(--leaf)); }
.scoreboard .met dd { color: var(--good); }
.pips { display: flex; gap: 2px; }
.pips span { display: grid; place-items: center; width: 1.5rem; height: 1.5rem; border-radius: 50%; background: var(--primary); color: var(--primary-foreground); }
.pips .used { background: none; color: var(--muted-foreground); outline: 1px dashed; outline-offset: -1px; opacity: 0.6; }
.pips svg { width: 0.85rem; height: 0.85rem; }

/* The row with "Mirror it" and "Copy to the workshop". */
.spin-offs { display: flex; flex-wrap: wrap; justify-content: end; gap: 0 0.25rem; }
.spin-offs button { padding-inline: 0.5rem; }
.mirror-note { flex-basis: 100%; margin: 0; font-size: 0.85rem; text-align: end; }
.mirror-note:not(:empty) { margin-bottom: 0.4rem; }
.mirror-note:not(.refusal) { color: var(--muted-foreground); }

/* The warning that nothing can be saved keeps to the second column, since the yard's can't be scrolled
   out from under it. Whatever else is scrolled to stops short of it. */
.page > .save-warning {
  position: fixed;
  z-index: 2;
  inset: auto 0.75rem 0.5rem auto;
  max-width: 50vw;
  padding: 0.4rem 0.7rem;
  border: 0;
  font-size: 0.875rem;
  line-height: 1.2;
  background: var(--foreground);
  color: var(--background);
}

.save-warning > * { display: flex; align-items: center; justify-content: space-between; gap: 0.6rem; }
.save-warning button { flex: none; }
.page:has(> .save-warning) { --save-warning-room: 5rem; padding-bottom: var(--save-warning-room); }
.page:has(> .save-warning) :is(.history, .bench) * { scroll-margin-bottom: var(--save-warning-room); }
