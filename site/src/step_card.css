/* Scrolling to the step leaves room below for a notice to push it down. */
.step {
  position: relative;
  display: grid;
  gap: 0.35rem;
  padding: 0.45rem 0.5rem 0.7rem 0.9rem;
  border-radius: 0.8rem;
  background: var(--well);
  scroll-margin-block: 1rem 4rem;
}

header { display: flex; align-items: center; gap: 0.5rem; }
h3 { margin: 0; color: var(--step); font-size: 1rem; line-height: 1.1; }
small { color: var(--faint); line-height: 1.1; }
h3 + button, .do-it { margin-left: auto; }
header button { flex: none; }
.do-it { border: 0; background: var(--step); color: var(--night); font-weight: 600; }
.do-it:hover { filter: brightness(1.12); }

.links { display: grid; gap: inherit; }
p { margin: 0; line-height: 1.4; }
.chain p { counter-increment: link; }

/* Links are lettered, since a number would be taken for a height. */
.chain p::before { content: "(" counter(link, lower-alpha) ")\a0"; color: var(--step); font-weight: 600; }

/* Where the panel doesn't all fit, a step comes first in it, as a hint's words do. */

@media (max-width: 50rem) and (orientation: portrait), (width < 40rem), (max-height: 40rem) {
  .step {
    flex: none;
    order: -2;
    gap: 0.15rem;
    padding: 0.25rem 0.4rem 0.45rem 0.7rem;
    scroll-margin-block: 1rem 0.25rem;
  }

  p { font-size: 0.875rem; line-height: 1.3; }
}

/* Under the plant in a low window, the links run on in small type. If they still don't fit, they
   scroll by themselves, so that every cell and Do it stay in view. A tenth of the stage is foliage. */

@media (width < 40rem) and (max-height: 36rem) {
  .step { gap: 0; margin: -0.1rem -0.4rem 0; padding-block: 0.15rem 0.25rem; scroll-margin-bottom: 1px; }
  header button { min-height: 1.9rem; height: 1.9rem; }
  p { display: inline; font: inherit; }
  p + p { margin-left: 0.4em; }

  .links {
    display: block;
    max-height: max(5rem, 100dvh - 0.9 * var(--stage-height) - 2.9rem);
    overflow-y: auto;
    font-size: 0.8rem;
    line-height: 1.18;
  }
}
