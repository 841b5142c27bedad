/* A child who joins late may have hundreds. */
.passed-over { max-height: 12rem; overflow-y: auto }
