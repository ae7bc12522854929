.stage {
  position: relative;
  container-type: size;
  overflow: hidden;
  background:
    radial-gradient(circle at 12% 8%, rgb(190 230 130 / 0.2), transparent 38%),
    radial-gradient(circle at 92% 90%, rgb(40 130 140 / 0.22), transparent 42%),
    radial-gradient(circle at 50% 50%, #123a2c, #071a15 85%);
}

canvas {
  position: absolute;
  inset: 0;
  width: 100%;
  height: 100%;
}
