.picker { width: min(42rem, 100vw - 1rem); max-width: none; }

header { display: flex; align-items: center; gap: 0.8rem; }
.raised-count { margin: 0 auto 0 0; color: var(--faint); }

.stops {
  display: grid;
  grid-template-columns: repeat(auto-fill, minmax(max(5.6rem, 18%), 1fr));
  gap: 0.5rem;
}

.stop {
  position: relative;
  display: grid;
  align-content: start;
  justify-items: center;
  gap: 0.3rem;
  padding: 0.6rem 0.3rem;
  border-radius: 0.8rem;
  background: var(--well);
  font-size: 0.78rem;
  line-height: 1.2;
  text-align: center;
}

.row button { background: var(--well); }
.stop:hover, .row button:hover { filter: brightness(1.2); }
.stop[aria-current] { box-shadow: inset 0 0 0 2px var(--sunlight); }
.tick { position: absolute; top: 0.4rem; right: 0.4rem; color: var(--water); }

.unfinished {
  display: grid;
  grid-template-columns: repeat(auto-fill, minmax(9rem, 1fr));
  gap: 0.5rem;
  margin: 0;
  padding: 0;
  list-style: none;
}

.unfinished li { display: grid; margin: 0; }
.unfinished b { font-size: 0.9rem; }
.unfinished span { color: var(--faint); }
