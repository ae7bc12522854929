.hint {
  --tone: var(--water);
  display: grid;
  gap: 0.35rem;
  padding: 0.45rem 0.5rem 0.7rem 0.9rem;
  border-radius: 0.8rem;
  background: var(--well);
}

.hint.leak { --tone: var(--trouble); }

header { display: flex; align-items: center; gap: 0.6rem; }
h3 { margin: 0; color: var(--tone); font-size: 1rem; }
small { margin-right: auto; color: var(--faint); }
p { line-height: 1.4; }
