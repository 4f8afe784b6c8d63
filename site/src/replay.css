.controls { display: flex; align-items: center; gap: 0.5rem }
.controls > button { flex: none }
.controls > .primary { min-width: 6rem }
.controls > input { flex: 1; min-width: 0 }

.headline {
  padding: 1.25rem;
  border-radius: var(--radius);
  background: var(--seat-soft);
  color: var(--seat-text);
}

.headline p { margin: 0 }
.headline h2 { margin: 0.25rem 0 0; color: inherit; font-size: 1.5rem; font-weight: 800 }

.facts { margin-top: 1rem }

.log { columns: 17rem }
.log li { break-inside: avoid }

.log button {
  display: flex;
  width: 100%;
  padding: 0.5rem;
  border-radius: var(--radius);
  text-align: start;
}

.log button:hover { background: var(--muted) }
.log button[aria-current] { background: color-mix(in oklab, var(--primary) 12%, transparent) }

@media (min-width: 60rem) {
  .replay { grid-template-rows: auto 1fr }
  .beside { grid-row: span 2 }
}
