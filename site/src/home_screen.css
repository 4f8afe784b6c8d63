.summary {
  display: grid;
  grid-template-columns: minmax(0, 1fr) auto;
  align-items: start;
  gap: 0.75rem;
  color: inherit;
  text-decoration: none;
}

.summary:hover { border-color: var(--primary) }
.faces { display: flex; flex-wrap: wrap; gap: 0.25rem }
.nothing-yet { align-self: stretch; place-content: center }
.summary > .badge { justify-self: end }
.offer-mark { align-self: center }
