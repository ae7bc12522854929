@import "stet/look";
@import "./layouts.css";

@palette { color: #3fbf8f }

:root {
  --night: #071a15;
  --bark: #0d241d;
  --well: #15332a;
  --cream: #fff8e1;
  --faint: #a9c4b4;
  --sunlight: #fff3b0;
  --water: #6fd6f5;
  --trouble: #ffab8a;
  --step: #ff9de2;
  --radius: 0.7rem;
  --font-size: 0.9375rem;
  --font-heading: "Iowan Old Style", "Palatino Linotype", Palatino, Georgia, serif;
}

body { margin: 0; background: var(--bark); }

/* A leaf from the supply. */

.leaf {
  display: grid;
  place-items: center;
  width: 2.4rem;
  height: 2.6rem;
  margin: auto;
  clip-path: polygon(50% 0, 100% 25%, 100% 75%, 50% 100%, 0 75%, 0 25%);
  background: linear-gradient(160deg, rgb(255 255 255 / 0.25), transparent 60%), var(--leaf);
  color: var(--figure, #10201a);
  font-size: 1.25rem;
  font-weight: 700;
}

/* These are a copy of the canvas's `leaf_colors`, in src/picture/colors.stet. */

.height-1 { --leaf: #7d2a5c; --figure: var(--cream); }
.height-2 { --leaf: #b8395f; --figure: var(--cream); }
.height-3 { --leaf: #e0705a; }
.height-4 { --leaf: #e3b255; }
.height-5 { --leaf: #a9c852; }
.height-6 { --leaf: #58b368; }

/* The page's frame. layouts.css says where its parts go. */

.game { position: relative; background: var(--bark); color: var(--cream); }

.masthead {
  display: flex;
  align-items: center;
  min-height: 3.3rem;
  padding: 0 0.6rem 0 1.2rem;
  border-bottom: 1px solid var(--well);
}

.masthead h1 { margin: 0 auto 0 0; font-size: 1.1rem; letter-spacing: 0; }

.panel {
  display: flex;
  flex-direction: column;
  gap: 0.7rem;
  padding: 1rem 1.2rem;
}

.intro hgroup p {
  margin: 0;
  color: var(--water);
  font-size: 0.75rem;
  font-weight: 600;
  letter-spacing: 0.08em;
  text-transform: uppercase;
}

.intro h2 { font-family: var(--font-heading); font-size: 1.75rem; line-height: 1.15; }
.lesson { margin-top: 0.3rem; color: var(--faint); line-height: 1.45; }

/* The card of a hint or a step, each of which sets its own --tone. */

.explanation {
  display: grid;
  gap: 0.35rem;
  padding: 0.45rem 0.5rem 0.7rem 0.9rem;
  border-radius: 0.8rem;
  background: var(--well);
}

.explanation header { display: flex; align-items: center; }
.explanation h3 { margin: 0; color: var(--tone); font-size: 1rem; }
.explanation small { color: var(--faint); }
.explanation p { line-height: 1.4; }

dialog { background: var(--bark); color: var(--cream); }
dialog h2 { font-family: var(--font-heading); font-size: 1.5rem; }
