/* Every layout of the page, and the windows that get it. No other file has a query on their size.

   wide      any window that isn't narrow     The plant fills the window, beside the panel.
   narrow    under 640px wide, or portrait    The panel goes under the plant, and the page scrolls.
             and up to 800px wide
   upright   narrow, and over 512px high      A trail plant's lesson goes on top, and a complete
                                              plant's buttons go before its stacks.
   low       up to 512px high                 The lesson goes after the controls.
   compact   narrow, or up to 640px high      The panel doesn't all fit, so a hint's or a step's words
                                              come first in it, and the notice goes on the plant.
   cramped   under 640px wide, and up to      A step is in small type.
             576px high
   slim      under 368px wide                 The prompt and the Pencil switch are smaller.

   A window gets all that apply, and a later one overrides an earlier. The sizes are for a rem of
   16px. Each selector starts with .game, so that it outranks the sheet of the part that it moves. */

/* The panel's order. Whatever a layout doesn't move to one of these places is at 0, in the order of
   src/app.stet: the lesson, the supply, the buttons, the notice, and then a verdict, hint or step. */

.game {
  --place-for-words: -2;
  --place-before-stacks: -1;
  --place-after-controls: 1;
  --place-for-legend: 2;
}

/* Wide */

.game {
  display: grid;
  grid-template: "stage masthead" auto "stage panel" minmax(0, 1fr) / 1fr 25rem;
  height: 100dvh;
}

.game .stage { grid-area: stage; }
.game .masthead { grid-area: masthead; }
.game .panel { grid-area: panel; overflow-y: auto; }
.game .legend { order: var(--place-for-legend); }

/* Narrow. CSS can't name a query, so Compact repeats this one. */

@media (max-width: 50rem) and (orientation: portrait), (width < 40rem) {
  .game {
    grid-template: "masthead" auto "intro" auto "stage" var(--stage-height) "panel" auto / 100%;
    align-content: start;
    height: auto;
    --stage-height: min(100vw, max(58dvh, 15rem));
    --room-under-stage: 0.5rem;
  }

  .game .panel { gap: 0.55rem; padding: 0.6rem 0.7rem 1.5rem; overflow: visible; }
  .game .masthead { min-height: 2.9rem; padding: 0 0.2rem 0 0.7rem; }
  .game .masthead h1 { font-size: 1rem; line-height: 1; }
  .game .intro { order: var(--place-after-controls); margin-top: 0.4rem; }
  .game .intro h2 { font-size: 1.35rem; }

  /* Upright. Its parts depend on the plant too, so src/arrangement.stet reads --is-upright, and
     then moves the lesson and sets the classes. */

  @media (height > 32rem) {
    :root { --is-upright: true; }

    /* Above the plant, the lesson takes some of its room from the foliage. */
    .game > .intro {
      z-index: 1;
      grid-area: intro;
      margin: 0 0 calc(-0.075 * var(--stage-height));
      padding: 0.2rem 0.7rem 0.3rem;
      background: var(--bark);
    }

    .game > .intro hgroup { display: flex; align-items: baseline; gap: 0.5rem; }
    .game > .intro hgroup p { font-size: 0.7rem; }
    .game > .intro h2 { font-size: 1rem; }
    .game > .intro .lesson { margin: 0; font-size: 0.85rem; line-height: 1.25; }

    .game.rain-first .supply { display: contents; }
    .game.rain-first :is(.lead, .tools, .main-buttons) { order: var(--place-before-stacks); }
    .game.rain-first.stretched { padding-bottom: 100dvh; }
  }
}

/* Low */

@media (max-height: 32rem) {
  .game .panel { padding-top: 0.5rem; }
  .game .intro { order: var(--place-after-controls); }
}

/* Compact */

@media (max-width: 50rem) and (orientation: portrait), (width < 40rem), (max-height: 40rem) {
  /* The notice goes on the foliage at the foot of the plant. */
  .game .notice:not(:empty) {
    position: absolute;
    grid-area: stage;
    inset: auto 0 calc(-1 * var(--room-under-stage, 0rem));
    padding: 0.1rem 0.7rem;
    background: var(--night);
    font-size: 0.8rem;
    line-height: 1.2;
    text-align: center;
    pointer-events: none;
  }

  /* The main buttons share one row. */
  .game .main-buttons { flex-wrap: nowrap; gap: 0.35rem; }
  .game .main-buttons svg { display: none; }

  .game .main-buttons button, .game #rain {
    flex: 1 1 auto;
    min-height: 2.75rem;
    padding: 0 0.5rem;
    font-size: 0.92rem;
    line-height: 1.1;
    white-space: normal;
  }

  /* The report and a hint give up their boxes, so that their parts take places in the panel. A
     hint's side view stays below, where it doesn't come between the plant and the supply. */
  .game .report, .game .hint { display: contents; }

  .game #hint-words, .game .hint > svg, .game .step {
    flex: none;
    padding: 0.25rem 0.4rem 0.45rem 0.7rem;
    border-radius: 0.8rem;
    background: var(--well);
  }

  .game #hint-words, .game .step { order: var(--place-for-words); scroll-margin-block: 1rem 0.25rem; }
  .game #hint-words { gap: 0; }
  .game .step { gap: 0.15rem; }
  .game .explanation p { font-size: 0.875rem; line-height: 1.3; }

  /* Next hint may be out of view, so a hint has a button of its own. */
  .game .hint .next { display: inline-flex; }
}

/* Cramped. A step's links run on, and if they still don't fit they scroll by themselves, so that
   every cell and Do it stay in view. A tenth of the stage is foliage. */

@media (width < 40rem) and (max-height: 36rem) {
  .game .step { gap: 0; margin: -0.1rem -0.4rem 0; padding-block: 0.15rem 0.25rem; scroll-margin-bottom: 1px; }
  .game .step header button { min-height: 1.9rem; height: 1.9rem; }
  .game .step p { display: inline; font: inherit; }
  .game .step p + p { margin-left: 0.4em; }

  .game .step .links {
    display: block;
    max-height: max(5rem, 100dvh - 0.9 * var(--stage-height) - 2.9rem);
    overflow-y: auto;
    font-size: 0.8rem;
    line-height: 1.18;
  }
}

/* Slim. This keeps the prompt to two lines, so that no stack moves down. */

@media (width < 23rem) {
  .game .prompt { font-size: 0.85rem; }
  .game .pencil { flex-direction: column; justify-content: center; gap: 0.1rem; font-size: 0.8rem; line-height: 1; }
}
