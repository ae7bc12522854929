.stage {
  position: relative;
  container-type: size;
  overflow: hidden;
  background:
    radial-gradient(circle at 12% 8%, rgb(190 230 130 / 0.2), transparent 38%),
    radial-gradient(circle at 92% 90%, rgb(40 130 140 / 0.22), transparent 42%),
    radial-gradient(circle at 50% 50%, #123a2c, #071a15 85%);
}

canvas {
  position: absolute;
  inset: 0;
  width: 100%;
  height: 100%;
}

/* The painter takes the same square as its board. */
#board {
  position: absolute;
  inset: 0;
  width: 100cqmin;
  height: 100cqmin;
  margin: auto;
  pointer-events: none;
}

#board button {
  position: absolute;
  min-height: 0;
  padding: 0;
  translate: -50% -50%;
  clip-path: polygon(50% 0, 100% 25%, 100% 75%, 50% 100%, 0 75%, 0 25%);
  background: none;
  outline: none;
  cursor: pointer;
  pointer-events: auto;
  -webkit-tap-highlight-color: transparent;
}

#board .movable { cursor: grab; touch-action: pinch-zoom; }

@media (hover: hover) {
  #board button:hover { background: radial-gradient(closest-side, rgb(255 255 255 / 0.2), transparent); }
}

#board button:focus-visible:not([aria-pressed="true"]) { background: rgb(255 243 176 / 0.35); }
