@import "stet/look";

/* The colors of an exercise book: blue ink on warm paper. */
@palette { color: #3450b5; gray: warm }

:root {
  --radius: 0.75rem;
  --font-size: 1rem;
  --font-heading: "Iowan Old Style", Charter, Georgia, "DejaVu Serif", serif;
  --background: light-dark(#fbf8f1, #171614);
}

.shell > main { max-width: 70rem }
.brand { font-family: var(--font-heading); color: var(--primary-text) }
.short-form { max-width: 30rem }
.tab-panel { --gap: 1.5rem }
.cards { display: grid; gap: 1rem; grid-template-columns: repeat(auto-fill, minmax(min(19rem, 100%), 1fr)) }
a.card { color: inherit; text-decoration: none }
a.card:hover { border-color: var(--primary) }

.doorway { max-width: 28rem; padding-top: 12vh }
.doorway .brand { display: flex; gap: 0.5rem; justify-content: center; align-items: center; font-size: 1.5rem; font-weight: 600; text-decoration: none }
.sign-in { width: 100%; max-width: 24rem; margin-inline: auto }
.signed-out { visibility: hidden }
.sign-in-again { width: 26rem; border: 0; background: none; box-shadow: none }
.sign-in-again[open] { display: grid; gap: 1rem }
.sign-in-again > .row { order: -1 }
.sign-in-again::backdrop { background: var(--background) }
fieldset[name=code] { display: contents }

/* A spelling word is always set in the same face, wherever it's shown. */
.spelling { font-family: var(--font-heading); overflow-wrap: anywhere }

/* A dialog that opens from a table's cell would otherwise inherit its alignment. */
dialog { text-align: start; white-space: normal }
