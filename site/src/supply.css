.supply { display: grid; gap: 0.3rem; }

/* There's room for a prompt of two lines, so that the stacks don't move when it changes. */
.lead { display: flex; align-items: center; justify-content: space-between; gap: 0.5rem; min-height: 2.2rem; }
.prompt { margin: 0; font-size: 0.92rem; font-weight: 600; line-height: 1.15; }

.pencil {
  display: flex;
  flex: none;
  align-items: center;
  align-self: stretch;
  gap: 0.4rem;
  font-size: 0.9rem;
  cursor: pointer;
}

/* Its words go on two lines, so that it fits beside the prompt and moves no stack down. */
.place-marks {
  flex: none;
  align-self: stretch;
  width: min-content;
  min-height: 0;
  padding: 0 0.45rem;
  border: 0;
  background: var(--well);
  color: var(--cream);
  font-size: 0.8rem;
  line-height: 1.1;
  white-space: normal;
}

.ring {
  display: grid;
  grid-template-columns: 3.4rem 1fr;
  align-items: center;
  gap: 0.3rem;
  padding: 0.2rem 0.4rem;
  border-radius: 0.8rem;
  outline-width: 1px;
  outline-offset: -3px;
  transition: box-shadow 0.15s;
}

.solid { outline-style: solid; }
.dashed { outline-style: dashed; }
.dotted { outline-style: dotted; outline-width: 2px; outline-offset: -4px; }

.ring.active { box-shadow: inset 0 0 0 2px var(--sunlight); }

.ring-name {
  display: grid;
  justify-items: center;
  gap: 0.15rem;
  color: var(--cream);
  font-size: 0.7rem;
  line-height: 1.05;
  text-align: center;
}

svg { width: 1.4rem; height: 1.4rem; }
circle { fill: none; stroke: rgb(255 255 255 / 0.22); stroke-width: 1.4; }
circle.this { stroke: var(--sunlight); stroke-width: 2; }

.stacks { display: flex; flex-wrap: wrap; gap: 0.1rem; }

.leaf-stack {
  position: relative;
  width: 2.9rem;
  height: 3.1rem;
  padding: 0;
  border-radius: 0.6rem;
  background: none;
  cursor: grab;
  touch-action: pinch-zoom;
  user-select: none;
  transition: translate 0.12s;
}

.leaf-stack:hover { translate: 0 -2px; }
.leaf-stack[aria-pressed="true"] { background: var(--sunlight); }
.spent { cursor: default; touch-action: auto; }
.spent > * { opacity: 0.28; }
.spent.penciling { cursor: pointer; }
.spent.penciling > * { opacity: 0.65; }

small {
  position: absolute;
  right: -0.05rem;
  bottom: 0;
  padding: 0 0.25rem;
  border-radius: 1rem;
  background: var(--night);
  color: var(--cream);
  font-size: 0.72rem;
  font-weight: 600;
  line-height: 1.4;
}
