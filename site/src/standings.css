.lane {
  display: grid;
  grid-template-columns: minmax(0, 1fr) auto;
  align-items: center;
  gap: 0.4rem;
  margin-inline: -0.6rem;
  padding: 0.6rem;
  border: 2px solid transparent;
  border-radius: var(--radius);
}

.lane.current { border-color: var(--seat) }
.total { font-weight: 700; font-variant-numeric: tabular-nums }

.track {
  position: relative;
  display: flex;
  grid-column: 1 / -1;
  height: 0.9rem;
  border-radius: 0.25rem;
  background: var(--muted);
}

.block { border-inline-end: 2px solid var(--card); border-radius: 0.25rem; background: var(--seat) }
.even { position: absolute; inset-block: -0.2rem; width: 2px; background: var(--muted-foreground) }

/* Here the totals are above the free jobs, so they take as little height as they can. */
@media (width < 60rem) {
  .compact { gap: 0.4rem; padding: 0.75rem; font-size: 0.8125rem }
  .compact hgroup { display: flex; flex-wrap: wrap; align-items: baseline; gap: 0 0.6rem }
  .compact hgroup > * { margin: 0 }
  .compact h2 { font-size: 0.9rem }
  .compact ol { display: grid; grid-template-columns: repeat(auto-fit, minmax(9rem, 1fr)); gap: 0 0.25rem }
  .compact .lane { align-content: space-between; gap: 0.2rem 0.4rem; margin: 0; padding: 0.25rem 0.4rem }
  .compact .track { height: 0.4rem }
  .compact :global(.face) { display: none }
}

@media (prefers-reduced-motion: no-preference) {
  .block { animation: grow 0.45s ease-out }
}

@keyframes grow { from { width: 0 } }
