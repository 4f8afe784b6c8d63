.offer-button { margin-bottom: 1.25rem }
.offer-form { width: 36rem }
.with-whom { display: grid; grid-template-columns: minmax(0, 1fr) auto; align-items: end; gap: 0.5rem }
.sides { display: grid; grid-template-columns: repeat(2, minmax(0, 1fr)); align-items: start; gap: 1rem }

/* Long lists scroll, so that the totals stay in sight. */
ul { max-height: 36dvh; overflow-y: auto }
li > label { flex-wrap: wrap; width: 100%; padding: 0.3rem 0.2rem }
li .two-lines { flex: 1 1 5rem }
.outcome { margin: 0; padding: 0.75rem; border-radius: var(--radius); background: var(--muted) }

@media print {
  .offer-button { display: none }
}
