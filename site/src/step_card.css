/* Scrolling to the step leaves room below for a notice to push it down. */
.step { --tone: var(--step); position: relative; scroll-margin-block: 1rem 4rem; }

header { gap: 0.5rem; }
h3, small { line-height: 1.1; }
h3 + button, .do-it { margin-left: auto; }
header button { flex: none; }
.do-it { border: 0; background: var(--step); color: var(--night); font-weight: 600; }
.do-it:hover { filter: brightness(1.12); }

.links { display: grid; gap: inherit; }
p { margin: 0; }
.chain p { counter-increment: link; }

/* Links are lettered, since a number would be taken for a height. */
.chain p::before { content: "(" counter(link, lower-alpha) ")\a0"; color: var(--step); font-weight: 600; }
