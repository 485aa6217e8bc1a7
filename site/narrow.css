/* The tests try windows on each side of these limits, which test/lib/window_sizes.json lists. */
@media (max-width: 1100px) {
  .page { padding-inline: 0.75rem; }
  main { gap: 1rem; }
  .masthead p { font-size: 0.85rem; line-height: 1.25; }
  .scoreboard > div { padding-inline: 0.5rem; }
  .scoreboard dd { font-size: 0.85rem; line-height: 1.15; }
  .sheet { grid-template-columns: repeat(5, minmax(0, 1fr)); gap: 7px 5px; }
  .footnote { grid-template-columns: auto 1fr; justify-items: start; gap: 0.4rem; }
  .remarks { grid-column: 1 / -1; grid-row: auto; }
  .advice { margin-inline-start: 0.5rem; }
  .hinting .advice { margin: 0; }
  .banner { gap: 0.4rem; padding: 0.2rem 0.4rem; font-size: 0.8rem; }
  .banner b { font-size: 0.95rem; }
  .banner .rosette { width: 1.8rem; }
  .banner button { padding-inline: 0.5rem; font-size: 0.85rem; }
}

/* In one column, the yard stays at the top of the screen while the timeline scrolls under it. */
@media (max-width: 620px), (max-width: 1100px) and (orientation: portrait) {
  /* The picture shrinks with the window's height, to leave the timeline about half of that. Its
     controls stop shrinking at the width that they have in a window of 320px. */
  main {
    --sticky-picture-width: 44dvh;
    --sticky-picture-height: round(var(--sticky-picture-width) / var(--picture-ratio), 1dvh);
    --sticky-controls-width: max(var(--sticky-picture-width), 18.5rem);
    grid-template-columns: minmax(0, 1fr);
    gap: 0.5rem;
  }

  .story { display: contents; }
  .story hgroup { min-height: 0; }

  .theater {
    position: sticky;
    top: 0;
    z-index: 1;
    gap: 0.3rem;

    /* It reaches across the page's padding to hide what's under it, and centers what's in it. */
    margin-inline: -0.75rem;
    padding: 0.3rem max(0.75rem, 50% + 0.75rem - var(--sticky-controls-width) / 2);
    background: var(--paper);
  }

  .proscenium { width: min(100%, var(--sticky-picture-width)); margin-inline: auto; }

  /* What a hint or the keyboard's focus scrolls to has to come out from under the picture, and the
     rows that stick with it. Those are the game's controls, or the workshop's verdict and words, and
     the question about a post may wrap. A moment has room to spare, as in timeline.css. */
  main { --sticky-rows: 4.5rem; --sticky-yard: calc(var(--sticky-picture-height) + var(--sticky-rows)); }
  .workshop { --sticky-rows: 7.5rem; }
  .workshop:has(.post-question) { --sticky-rows: 10.5rem; }
  .narrator > *, .history button, .bench :is(button, input, select, .refusal) { scroll-margin-top: var(--sticky-yard); }
  .moment { scroll-margin-top: calc(var(--sticky-yard) + 2rem); }

  .page > .save-warning { max-width: calc(100% - 1.5rem); }
  .page:has(> .save-warning) .story * { scroll-margin-bottom: var(--save-warning-room); }
}

@media (max-width: 620px) {
  .masthead { flex-wrap: wrap; gap: 0 0.3rem; }
  .masthead > .sprite { width: 2.2rem; height: 2.2rem; }
  .masthead h1 { flex: 1; font-size: 1.3rem; }
  .masthead p { order: 1; flex-basis: 100%; margin-inline: 0; }
  .masthead button { padding-inline: 0.65rem; }
}

/* Two columns in a small window are each as narrow as a phone. */
@media (max-width: 620px), (max-width: 800px) and (orientation: landscape) {
  .transport .play { min-width: 5.6rem; padding-inline: 0.5rem; }
  .narrator { min-height: 4rem; }
  .caption { flex-direction: column; gap: 0; font-size: 0.9rem; line-height: 1.3; }
  .strike-this { min-width: 0; padding-inline: 0.6rem; }
  .scoreboard { grid-template-columns: repeat(3, minmax(0, 1fr)); gap: 0.3rem; }
  .scoreboard .sprite { width: 1.6rem; height: 1.6rem; }
  .scoreboard dt { font-size: 0.72rem; }
  .scoreboard dd { gap: 0.3rem; min-height: 2.4rem; font-size: 0.8rem; }
  #strikes dd { flex-wrap: wrap; align-content: center; row-gap: 0.1rem; }
  .pips { flex-wrap: wrap; }
  .pips span { width: 1.1rem; height: 1.1rem; }
  .pips svg { width: 0.7rem; height: 0.7rem; }
  .moment { --bar-height: 2.2rem; }
  .moment .strike, .start-label { gap: 0.1rem; padding-inline: 0.3rem; }
}

@media (max-height: 500px) and (min-width: 621px) {
  main { grid-template-columns: minmax(0, 42%) minmax(0, 1fr); }

  /* The picture leaves room for just what's under it. The workshop's has no banner in its sky, so it
     can lose some of that. */
  main { --around-picture: 9rem; }
  .workshop { --around-picture: 6.5rem; }
  main:not(.workshop) .stage, .workshop .proscenium { width: min(100%, var(--fitting-width)); margin-inline: auto; }

  /* A long caption mustn't push the picture and its buttons up as the story plays. */
  .narrator { height: 4rem; align-items: safe center; }
}

/* There's no room here for the yard and the timeline at once, so they scroll together.
   refusals.stet asks about the same size. */
@media (max-height: 500px) and (max-width: 620px) {
  .theater { position: static; }
  .proscenium { width: 100%; }
  main { --sticky-yard: 0px; }
  .moment { scroll-margin-top: 2.5rem; }
}
