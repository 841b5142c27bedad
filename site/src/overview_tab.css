.known { display: grid; grid-template-columns: 2rem 1fr; gap: 0.75rem; align-items: center }
