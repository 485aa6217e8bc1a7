dialog { background: var(--paper); }
dialog header { display: flex; align-items: center; justify-content: space-between; }
dialog h2 { margin: 0; font-size: 1.35rem; }
h2, h3 { font-family: var(--font-heading); }

dialog.picker { width: min(60rem, 100vw - 1.5rem); max-width: none; }

.tiles {
  display: grid;
  grid-template-columns: repeat(auto-fill, minmax(8.5rem, 1fr));
  gap: 0.7rem;
  margin: 0;
  padding: 0;
  list-style: none;
}

.tiles li { margin: 0; }

.tiles .tile {
  position: relative;
  display: grid;
  grid-template-columns: minmax(0, 1fr);
  align-content: start;
  gap: 0.1rem;
  width: 100%;
  height: 100%;
  padding: 0.35rem;
  border: 1px solid var(--edge);
  border-radius: var(--radius);
  background: var(--leaf);
  font-size: 0.85rem;
  text-align: start;
}

.tile .miniature { margin-bottom: 0.2rem; border-radius: 6px; }
.tile small { color: var(--muted-foreground); }
.tile .rosette { position: absolute; top: -0.4rem; right: -0.3rem; }
.tiles .tile:hover { border-color: var(--primary); }
.tiles .tile[aria-current="true"] { box-shadow: 0 0 0 3px var(--foreground); }

/* A row that says what a kind of rampage is, beside the buttons that lead to one. */
.offer { display: flex; flex-wrap: wrap; align-items: center; gap: 0.5rem; margin-top: 1rem; }
.offer p { flex: 1 1 18rem; margin: 0; }

.homemade { outline: none; }
.homemade li { display: grid; grid-template: 1fr auto / minmax(0, 1fr); gap: 0.2rem; }
.homemade:has(li) { margin-top: 1rem; }
.homemade b { white-space: pre-wrap; overflow-wrap: anywhere; }

dialog.help { width: min(46rem, 100vw - 1.5rem); max-width: none; }
.help p { margin: 0 0 0.8rem; }
.help h3 { margin: 1rem 0 0.2rem; }
.help .shortcuts { columns: 2; }

.cast {
  display: grid;
  grid-template-columns: repeat(auto-fit, minmax(16rem, 1fr));
  gap: 0.4rem 1rem;
  margin: 0;
  padding: 0;
  list-style: none;
}

.cast li { display: flex; align-items: center; gap: 0.6rem; margin: 0; }
.cast .sprite { width: 3rem; height: 3rem; padding: 3px; border-radius: 8px; background: #b4d97f; }
