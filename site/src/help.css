h2 { outline: none; }
ul { display: grid; gap: 0.5rem; margin: 0; padding-left: 1.1rem; }
b { color: var(--water); }

svg { display: block; width: 100%; max-width: 24rem; margin-inline: auto; font-size: 13px; font-weight: 600; }
text { fill: var(--cream); }
.stem { fill: var(--leaf); stroke: var(--bark); }
.figure { fill: var(--figure, #10201a); text-anchor: middle; }
.spill { fill: none; stroke: var(--water); stroke-width: 2.5; stroke-linecap: round; }
