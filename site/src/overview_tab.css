.known { display: grid; grid-template-columns: 2.5rem 1fr; align-items: center }
