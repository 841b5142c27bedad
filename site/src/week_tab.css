.with-aside { display: grid; grid-template-columns: minmax(0, 1fr) 22rem; gap: 1.5rem; align-items: start }
.ways-to-practice > a { flex: 1 }

/* On a phone, a long list would push the test's button out of sight. */
@media (max-width: 50rem) {
  .with-aside { grid-template-columns: minmax(0, 1fr) }
  aside { display: contents }
  .next-step { order: -1 }
}
