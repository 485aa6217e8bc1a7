.workshop .story hgroup { min-height: 0; }
.workshop .proscenium { outline: none; }

/* The buttons lie over the lawn. */
.squares {
  position: absolute;
  inset:
    calc(100% * var(--picture-headroom) / var(--picture-height))
    calc(100% * var(--picture-margin) / var(--picture-width))
    calc(100% * var(--picture-margin) / var(--picture-height));
  display: grid;
  grid-template: repeat(5, minmax(0, 1fr)) / repeat(7, minmax(0, 1fr));
}

.squares button { width: 100%; min-width: 0; height: 100%; min-height: 0; padding: 0; border-radius: 6px; background: none; touch-action: manipulation; }
.squares button:focus-visible, .squares .waiting { outline: 3px solid #4a2f23; outline-offset: -3px; }
.squares .offered { outline: 3px dashed #5b36bd; outline-offset: -3px; }
@media (hover: hover) { .squares button:hover { background: #ffffff55; } }

.outcome { display: flex; align-items: center; justify-content: space-between; gap: 0.5rem; }
.verdict { margin: 0; font: 700 1.15rem/1.1 var(--font-heading); }
.outcome button { flex: none; }

/* This keeps its height, so that nothing moves under a finger when its words change. */
.remark { min-height: 2.4rem; font-size: 0.9rem; line-height: 1.25; }
.remark p { margin: 0; }
.workshop .refusal { flex-basis: 100%; font-size: 0.9rem; line-height: 1.25; }
.workshop .refusal, .post-question { scroll-margin-bottom: 0.5rem; }

/* An empty one takes no room, but stays for a screen reader to watch. */
.workshop .refusal:empty { position: absolute; }
.post-question { display: flex; flex-wrap: wrap; align-items: center; gap: 0.25rem; }

.bench { display: grid; grid-template-columns: minmax(0, 1fr); gap: 0.5rem; }
.bench section { display: grid; grid-template-columns: minmax(0, 1fr); gap: 0.5rem; padding: 0.5rem 0.7rem 0.7rem; border: 1px solid var(--edge); border-radius: var(--radius); }
.bench header { display: flex; align-items: center; gap: 0.6rem; }
.bench h3 { margin: 0; font-size: 1.1rem; }
.bench header p { flex: 1; margin: 0; font-size: 0.85rem; line-height: 1.2; color: var(--muted-foreground); }
.bench button { touch-action: manipulation; }

.pieces { display: grid; grid-template-columns: repeat(auto-fill, minmax(2.8rem, 1fr)); gap: 0.2rem; }
.pieces .piece { display: grid; justify-items: center; align-content: start; gap: 0.15rem; padding: 0.2rem 0; border-radius: 8px; font-size: 0.72rem; line-height: 1.1; text-align: center; }
.piece .sprite { width: 2.4rem; height: 2.4rem; border-radius: 7px; background: #b4d97f; }
.pieces .piece[aria-pressed="true"] { background: var(--primary); color: var(--primary-foreground); }

.step-tools { display: flex; flex-wrap: wrap; align-items: center; justify-content: space-between; gap: 0.4rem 0.9rem; font-size: 0.85rem; }
.step-tools > button { min-width: 8.2rem; font-size: inherit; }
.pad { display: flex; flex: 0 1 18.5rem; align-items: center; gap: 0.2rem; }
.pad > span { flex: 1; font-weight: 600; line-height: 1.15; }
.pad button { flex: none; }

/* There's a place for every step from the start, so that recording one moves nothing. */
.strip { display: grid; grid-template-columns: repeat(auto-fill, minmax(2.5rem, 1fr)); gap: 3px; margin: 0; padding: 0; list-style: none; }
.strip li { height: 2rem; margin: 0; border-radius: 6px; background: color-mix(in srgb, var(--edge) 35%, transparent); }
.strip button { display: flex; align-items: center; justify-content: center; gap: 0.1rem; width: 100%; height: 100%; min-height: 0; padding: 0; border-radius: 6px; font-size: 0.8rem; }
.strip button:not(.smash) { background: var(--leaf); color: inherit; box-shadow: inset 0 0 0 1px var(--edge); }
.strip svg { width: 0.85rem; height: 0.85rem; }
.strip [aria-current="true"] { outline: 2px solid var(--foreground); font-weight: 700; }

.sharing { display: flex; flex-wrap: wrap; align-items: center; gap: 0 0.5rem; }
.sharing label { display: flex; flex: 1 1 15rem; align-items: center; gap: 0.6rem; min-width: 0; }
.sharing label, .sharing button { margin-top: 0.3rem; }
.sharing label input { flex: 1; min-width: 0; }
.copying, #link-to-copy { flex-basis: 100%; min-width: 0; margin: 0; font-size: 0.85rem; }

.inventing { display: flex; align-items: center; gap: 0.4rem; }
.inventing select { width: auto; }
