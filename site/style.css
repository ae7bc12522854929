@import "stet/look";

@palette { color: #3fbf8f }

body { margin: 0; background: #071a15; }

.game {
  display: grid;
  grid-template-columns: 1fr 25rem;
  height: 100dvh;
}
