.notice { margin: 0; color: var(--sunlight); }

/* These stay in the page while they're empty, so that a screen reader hears them change. */
.notice:empty, .report:empty { position: absolute; }

.report { display: grid; gap: 0.6rem; }
.missed { color: var(--trouble); font-weight: 600; }

.advice { margin: -0.5rem 0 0; color: var(--faint); }

.won {
  display: grid;
  gap: 0.3rem;
  padding: 0.9rem 1rem;
  border-radius: 0.8rem;
  background: linear-gradient(140deg, #1d5c3c, #134a56);
}

.won h3 { font-family: var(--font-heading); font-size: 1.3rem; }
.won h3, .won p, .missed { margin: 0; }

.won button {
  min-height: 2.7rem;
  margin-top: 0.4rem;
  border: 0;
  background: var(--sunlight);
  color: var(--night);
  font-size: 1rem;
  font-weight: 600;
}
