.summary { display: grid; gap: 0.75rem; color: inherit; text-decoration: none }

/* A badge with a long name in it goes under the cleanup's name. */
.top { display: flex; flex-wrap: wrap; align-items: start; gap: 0.5rem 0.75rem }
.top > hgroup { flex: 1 1 8rem; margin: 0 }
.top > .badge { flex: 0 1 auto; height: auto }

.bottom { display: flex; align-items: center; gap: 0.75rem }
.summary:hover { border-color: var(--primary) }
.faces { display: flex; flex: 1; flex-wrap: wrap; gap: 0.25rem }
.nothing-yet { align-self: stretch; place-content: center }
