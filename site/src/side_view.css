svg { width: 100%; max-width: 24rem; font-size: 12px; font-weight: 600; }
.pool { fill: #3fb4e0; }
.stem { fill: var(--leaf); stroke: var(--well); }
.figure { fill: var(--figure, #10201a); text-anchor: middle; }
.spill { fill: none; stroke: var(--tone); stroke-width: 2.5; stroke-linecap: round; }
.out { fill: var(--tone); }
.needed { stroke: var(--cream); stroke-dasharray: 3 3; }
.needed-label { fill: var(--cream); text-anchor: end; }
