li { break-inside: avoid }

/* The spaces line up beside the shorter words, and take a whole line below the others. */
.paper .spelling { flex-grow: 9999 }
.blanks { display: flex; flex: 1 0 72%; min-width: min(24rem, 100%) }
.blank { flex: 1; height: 2.5rem; border-left: 1px dashed var(--muted-foreground) }
