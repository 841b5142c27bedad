.plan { display: grid; grid-template-columns: minmax(0, 1fr) 24rem; gap: 1.5rem; align-items: start }
.start :global(input) { width: 100% }
.own-words small, .own-words .alert { white-space: normal; overflow-wrap: anywhere }

/* A child who joins late may have hundreds. A row that's cut in half shows that there are more. */
.passed-over { max-height: 13.25rem; overflow-y: auto }

@media (max-width: 50rem) { .plan { grid-template-columns: minmax(0, 1fr) } }
