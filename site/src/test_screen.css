/* The whole line is the target, since a parent ticks with one thumb while they read. */
.tick-row label { display: flex; flex: 1; flex-wrap: wrap; justify-content: end; gap: 0.25rem 0.75rem; align-items: center; min-width: 0; padding-block: 0.25rem; font-weight: normal; cursor: pointer }
.tick-row label::after { content: ""; position: absolute; inset: 0 }
.tick-row label > span:first-child { display: grid; flex: auto }

/* A sentence wraps to fit, and never pushes the box to the next line. */
.tick-row small { contain: inline-size; overflow-wrap: anywhere; color: var(--muted-foreground) }
.tick-row input { z-index: 1; flex: none; width: 1.75rem; height: 1.75rem; margin: 0 }
.tick-row:has(:checked) { background: color-mix(in srgb, var(--learned) 10%, transparent) }
