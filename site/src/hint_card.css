.hint {
  --tone: var(--water);
  display: grid;
  gap: 0.35rem;
  padding: 0.45rem 0.5rem 0.7rem 0.9rem;
  border-radius: 0.8rem;
  background: var(--well);
}

.hint.leak { --tone: var(--trouble); }

/* Scrolling to the words also shows Next hint above them, and leaves room below for a notice to
   push them down. */
#hint-words { display: grid; gap: 0.35rem; scroll-margin-block: 20rem 4rem; }

.detail { display: flex; align-items: start; justify-content: space-between; gap: 0.4rem; }
.next { display: none; }

header { display: flex; align-items: center; gap: 0.6rem; }
h3 { margin: 0; color: var(--tone); font-size: 1rem; }
small { margin-right: auto; color: var(--faint); }
p { line-height: 1.4; }

/* Where the panel doesn't all fit, as in style.css, the words come first in it, with a button of
   their own. The side view stays below, so that it doesn't come between the plant and the supply. */

@media (max-width: 50rem) and (orientation: portrait), (width < 40rem), (max-height: 40rem) {
  :global(.game .report), .hint { display: contents; }

  #hint-words, .hint > :global(svg) {
    flex: none;
    padding: 0.25rem 0.4rem 0.45rem 0.7rem;
    border-radius: 0.8rem;
    background: var(--well);
  }

  #hint-words { order: -2; gap: 0; scroll-margin-block: 1rem 0.25rem; }
  p { font-size: 0.875rem; line-height: 1.3; }

  .next {
    display: inline-flex;
    flex: none;
    padding-inline: 0.6rem;
    border: 0;
    background: var(--night);
    color: var(--cream);
  }
}
