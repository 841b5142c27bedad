.stats > div { padding-top: 0; border: 0 }
.swatch { display: inline-block; width: 0.625rem; height: 0.625rem; margin-inline-end: 0.5rem; border-radius: 50% }
.tally-bar { display: flex; overflow: hidden; width: 100%; min-width: 5rem; height: 0.75rem; border-radius: 1rem }
.swatch, .tally-bar span { background: var(--tone) }
.swatch.untried, .tally-bar .untried { background: var(--border) }

.towers { display: grid; grid-template-columns: repeat(auto-fit, minmax(3.25rem, 1fr)); gap: 1rem 0.75rem; align-items: end }
.towers a { display: grid; gap: 2px; max-width: 8rem; text-align: center; color: inherit; text-decoration: none }
.towers a:hover { opacity: 0.8 }
.brick { height: 0.5rem; border-radius: 2px; background: color-mix(in srgb, var(--missed) 25%, transparent) }
.brick.right { background: var(--learned) }
.word-pile { --gap: 0.5rem }
