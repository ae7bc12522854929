@import "stet/look";

@palette { color: #3fbf8f }

:root {
  --night: #071a15;
  --bark: #0d241d;
  --well: #15332a;
  --cream: #fff8e1;
  --faint: #a9c4b4;
  --sunlight: #fff3b0;
  --water: #6fd6f5;
  --trouble: #ffab8a;
  --step: #ff9de2;
  --radius: 0.7rem;
  --font-size: 0.9375rem;
  --font-heading: "Iowan Old Style", "Palatino Linotype", Palatino, Georgia, serif;
}

body { margin: 0; background: var(--bark); }

/* A leaf from the supply. */

.leaf {
  display: grid;
  place-items: center;
  width: 2.4rem;
  height: 2.6rem;
  margin: auto;
  clip-path: polygon(50% 0, 100% 25%, 100% 75%, 50% 100%, 0 75%, 0 25%);
  background: linear-gradient(160deg, rgb(255 255 255 / 0.25), transparent 60%), var(--leaf);
  color: var(--figure, #10201a);
  font-size: 1.25rem;
  font-weight: 700;
}

/* These are a copy of the canvas's `leaf_colors`, in src/picture/colors.stet. */

.height-1 { --leaf: #7d2a5c; --figure: var(--cream); }
.height-2 { --leaf: #b8395f; --figure: var(--cream); }
.height-3 { --leaf: #e0705a; }
.height-4 { --leaf: #e3b255; }
.height-5 { --leaf: #a9c852; }
.height-6 { --leaf: #58b368; }

/* On a wide screen the plant fills the window, beside a panel. */

.game {
  position: relative;
  display: grid;
  grid-template: "stage masthead" auto "stage panel" minmax(0, 1fr) / 1fr 25rem;
  height: 100dvh;
  background: var(--bark);
  color: var(--cream);
}

.stage { grid-area: stage; }

.masthead {
  grid-area: masthead;
  display: flex;
  align-items: center;
  min-height: 3.3rem;
  padding: 0 0.6rem 0 1.2rem;
  border-bottom: 1px solid var(--well);
}

.masthead h1 { margin: 0 auto 0 0; font-size: 1.1rem; letter-spacing: 0; }

.panel {
  grid-area: panel;
  display: flex;
  flex-direction: column;
  gap: 0.7rem;
  padding: 1rem 1.2rem;
  overflow-y: auto;
}

.intro hgroup p {
  margin: 0;
  color: var(--water);
  font-size: 0.75rem;
  font-weight: 600;
  letter-spacing: 0.08em;
  text-transform: uppercase;
}

.intro h2 { font-family: var(--font-heading); font-size: 1.75rem; line-height: 1.15; }
.lesson { margin-top: 0.3rem; color: var(--faint); line-height: 1.45; }

/* On a tall or narrow one the supply comes straight under the plant, and the lesson comes last,
   unless app.stet puts it above the plant. */

@media (max-width: 50rem) and (orientation: portrait), (width < 40rem) {
  .game {
    grid-template: "masthead" auto "intro" auto "stage" var(--stage-height) "panel" auto / 100%;
    align-content: start;
    height: auto;
    --stage-height: min(100vw, max(58dvh, 15rem));
    --room-under-stage: 0.5rem;
  }

  .panel { gap: 0.55rem; padding: 0.6rem 0.7rem 1.5rem; overflow: visible; }
  .masthead { min-height: 2.9rem; padding: 0 0.2rem 0 0.7rem; }
  .masthead h1 { font-size: 1rem; line-height: 1; }
  .intro { order: 1; margin-top: 0.4rem; }
  .intro h2 { font-size: 1.35rem; }

  /* There it takes some of its room from the foliage. */
  .game > .intro {
    z-index: 1;
    grid-area: intro;
    margin: 0 0 calc(-0.075 * var(--stage-height));
    padding: 0.2rem 0.7rem 0.3rem;
    background: var(--bark);
  }

  .game > .intro hgroup { display: flex; align-items: baseline; gap: 0.5rem; }
  .game > .intro hgroup p { font-size: 0.7rem; }
  .game > .intro h2 { font-size: 1rem; }
  .game > .intro .lesson { margin: 0; font-size: 0.85rem; line-height: 1.25; }
}

/* Once the plant is complete its stacks are all empty, so app.stet may put them after the buttons. */

.game.rain-first .supply { display: contents; }
.rain-first :is(.lead, .tools, .main-buttons) { order: -1; }
.rain-first.stretched { padding-bottom: 100dvh; }

@media (max-height: 32rem) {
  .panel { padding-top: 0.5rem; }
  .intro { order: 1; }
}

/* Where the panel doesn't all fit, a notice goes on the foliage at the foot of the plant. */

@media (max-width: 50rem) and (orientation: portrait), (width < 40rem), (max-height: 40rem) {
  .game .notice:not(:empty) {
    position: absolute;
    grid-area: stage;
    inset: auto 0 calc(-1 * var(--room-under-stage, 0rem));
    padding: 0.1rem 0.7rem;
    background: var(--night);
    font-size: 0.8rem;
    line-height: 1.2;
    text-align: center;
    pointer-events: none;
  }
}

dialog { background: var(--bark); color: var(--cream); }
dialog h2 { font-family: var(--font-heading); font-size: 1.5rem; }
