.tools { display: flex; flex-wrap: wrap; }
.tools .end { margin-left: auto; }
.tools button { gap: 0.3rem; padding-inline: 0.4rem; color: var(--faint); font-size: 0.9rem; }
.tools .icon { width: 2.3rem; min-width: 0; }

.main-buttons { display: flex; flex-wrap: wrap; gap: 0.5rem; }

.main-buttons button {
  flex: 1 1 0;
  min-height: 3rem;
  padding-inline: 1.1rem;
  border: 0;
  background: var(--well);
  color: var(--cream);
  font-size: 1.05rem;
  font-weight: 600;
}

#rain { flex-basis: 100%; scroll-margin-bottom: 0.5rem; }
#rain:disabled { color: var(--faint); opacity: 0.75; }
#rain.bright { background: linear-gradient(#8be3fb, #4bbde8); color: #06304d; }
.main-buttons button:enabled:hover { filter: brightness(1.12); }
