/* The whole line is the target, since a parent ticks with one thumb while they read. */
.tick-row { position: relative }
.tick-row label { display: flex; flex: 1; gap: 0.75rem; align-items: center; min-width: 0; padding-block: 0.25rem; font-weight: normal; cursor: pointer }
.tick-row label::after { content: ""; position: absolute; inset: 0 }
.tick-row label > span:first-child { display: grid; flex: 1 }
.tick-row small { color: var(--muted-foreground) }
.tick-row input { z-index: 1; flex: none; width: 1.75rem; height: 1.75rem; margin: 0 }
.tick-row:has(:checked) { background: color-mix(in srgb, var(--learned) 10%, transparent) }
