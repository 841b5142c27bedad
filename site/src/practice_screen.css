.flashcard { display: grid; grid-template-columns: minmax(0, 1fr); place-content: center; justify-items: center; min-height: 20rem; text-align: center }
.flashcard :is(.spelling, input) { font: clamp(1.5rem, 8vw, 3.5rem) / 1.3 var(--font-heading) }
.flashcard form { display: grid; justify-items: center; width: 100% }
.flashcard input { width: 100%; height: auto; text-align: center }
.flashcard button { justify-self: center; min-height: 3rem; padding-inline: 2rem; font-size: 1.125rem }
.cheer { width: 4rem; height: 4rem; color: var(--missed) }
