textarea { max-height: 18rem }
.word-groups { display: grid; gap: 1rem; grid-template-columns: repeat(auto-fill, minmax(min(20rem, 100%), 1fr)) }
.word-group { padding: 1rem }
.word-group h3 { margin-bottom: 0.5rem; font: 600 0.875rem var(--font-sans); color: var(--muted-foreground) }
.word-group button { display: flex; gap: 0.75rem; align-items: baseline; flex: 1; min-width: 0; text-align: start }
.word-group .spelling { font-size: 1.125rem }
.word-group small { flex: 1; width: 0; overflow: hidden; text-overflow: ellipsis; white-space: nowrap }
