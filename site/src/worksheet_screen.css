li { break-inside: avoid }
.paper .spelling { min-width: 10rem }
.blank { flex: 1; height: 2.5rem; border-left: 1px dashed var(--muted-foreground) }
