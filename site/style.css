@import "stet/look";

/* The colors of an exercise book: blue ink on warm paper. */
@palette { color: #3450b5; gray: warm }

:root {
  --radius: 0.75rem;
  --font-size: 1rem;
  --font-heading: "Iowan Old Style", Charter, Georgia, "DejaVu Serif", serif;
  --background: light-dark(#fbf8f1, #171614);
  --missed: light-dark(#c2570c, #f5a35c);
  --learned: light-dark(#4a6bd8, #93abf5);
  --mastered: light-dark(#1e8250, #5fcb92);
  --ruling: light-dark(#d5e1f4, #2e3648);
  --margin-line: light-dark(#eeb0ab, #6b3d3a);
}

.shell > main { max-width: 70rem }
.brand { font-family: var(--font-heading); color: var(--primary-text) }
.short-form { max-width: 30rem }
.one-column { width: 100%; max-width: 42rem; margin-inline: auto }
.back { display: inline-flex; gap: 0.375rem; align-items: center; text-decoration: none }
.tab-panel { --gap: 1.5rem }
.cards { display: grid; gap: 1rem; grid-template-columns: repeat(auto-fill, minmax(min(19rem, 100%), 1fr)) }
a.card { color: inherit; text-decoration: none }
a.card:hover { border-color: var(--primary) }

.narrow-page { max-width: 28rem; padding-top: 12vh }
.narrow-page .brand { display: flex; gap: 0.5rem; justify-content: center; align-items: center; font-size: 1.5rem; font-weight: 600; text-decoration: none }
.sign-in { width: 100%; max-width: 24rem; margin-inline: auto }
.signed-out { visibility: hidden }
.sign-in-again { width: 26rem; border: 0; background: none; box-shadow: none }
.sign-in-again[open] { display: grid; gap: 1rem }
.sign-in-again > .row { order: -1 }
.sign-in-again::backdrop { background: var(--background) }
fieldset[name=code] { display: contents }

/* A spelling word is always set in the same face, wherever it's shown. */
.spelling { font-family: var(--font-heading); overflow-wrap: anywhere }

/* A dialog that opens from a table's cell would otherwise inherit its alignment. */
dialog { text-align: start; white-space: normal }

/* A question may name a word that's wider than a phone. */
dialog p { overflow-wrap: anywhere }

/* A word has the same color on every screen. One that's back for its check is a learned word. */
.missed, .reason-missed { --tone: var(--missed) }
.learned, .reason-check { --tone: var(--learned) }
.mastered { --tone: var(--mastered) }
.untried, .reason-new { --tone: var(--muted-foreground) }
.badge:is(.missed, .learned, .mastered, [class*="reason-"]), .chips > li {
  background: color-mix(in srgb, var(--tone) 13%, transparent);
  color: color-mix(in srgb, var(--tone) 70%, var(--foreground));
}
.chips { display: flex; flex-wrap: wrap; gap: 0.375rem; margin: 0; padding: 0; list-style: none }
.chips > li { margin: 0; padding: 0.125rem 0.625rem; border-radius: 0.5rem }

/* A page of an exercise book, with its lines and its red margin. */
.paper {
  overflow: hidden;
  padding-block: 0.75rem 1.25rem;
  border: 1px solid var(--border);
  border-radius: 0.25rem 1rem 1rem 0.25rem;
  background: linear-gradient(var(--margin-line) 0 0) 2.75rem 0 / 1.5px 100% no-repeat var(--card);
  box-shadow: 0 2px 8px #0000000d;
}
.paper h2 { padding: 0.5rem 1rem 0.75rem 3.75rem; font-family: var(--font-heading); color: var(--primary-text) }
.paper ol { margin: 0; padding: 0; border-top: 1px solid var(--ruling); list-style: none; counter-reset: line }

/* What's beside a word moves below it, so a word is only split if it's wider than the whole line. */
.paper li { position: relative; display: flex; flex-wrap: wrap; column-gap: 0.5rem; align-items: center; margin: 0; padding: 0.375rem 1rem 0.375rem 3.75rem; border-bottom: 1px solid var(--ruling); counter-increment: line }
.paper li::before { content: counter(line); position: absolute; left: 0; width: 2.75rem; text-align: center; color: var(--muted-foreground) }
.paper .spelling { flex: auto; font-size: clamp(1.25rem, 6vw, 1.5rem) }
.paper .badge { margin-inline-start: auto }

@media print { .screen-only, .shell > header { display: none } }
