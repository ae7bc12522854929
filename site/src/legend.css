.legend {
  display: grid;
  grid-template-columns: 3.4rem 1fr;
  align-items: center;
  gap: 0.45rem 0.7rem;
  margin: auto 0 0;
  padding-top: 0.9rem;
  border-top: 1px solid var(--well);
  color: var(--faint);
}

dt, dd { margin: 0; }
dt { justify-self: center; font-weight: 700; }

.tag, .disk { display: flex; align-items: center; justify-content: center; height: 1.5rem; border-radius: 1rem; }
.tag { padding-inline: 0.45rem; }
.tag svg { width: 1.8rem; }
.wet { background: #c9f3ff; color: #0b4a73; }
.dry { background: #f6dfa8; color: #5a380a; }
.disk { width: 1.5rem; background: #22362c; box-shadow: 0 0 0 3px #e3b255; color: var(--cream); }
