.carried {
  position: fixed;
  translate: -50% -50%;
  scale: 1.4;
  pointer-events: none;
}
