svg { display: block; width: 100%; max-width: 4.4rem; }
path { fill: var(--leaf); }
.bare { fill: rgb(255 255 255 / 0.12); }
.wet { fill: #3fc8e4; }
