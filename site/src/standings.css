.lane {
  display: grid;
  grid-template-columns: minmax(0, 1fr) auto;
  align-items: center;
  gap: 0.4rem;
  margin-inline: -0.6rem;
  padding: 0.6rem;
  border: 2px solid transparent;
  border-radius: var(--radius);
}

.lane.current { border-color: var(--seat) }
.total { font-weight: 700; font-variant-numeric: tabular-nums }

.track {
  position: relative;
  display: flex;
  grid-column: 1 / -1;
  height: 0.9rem;
  border-radius: 0.25rem;
  background: var(--muted);
}

.block { border-inline-end: 2px solid var(--card); border-radius: 0.25rem; background: var(--seat) }
.even { position: absolute; inset-block: -0.2rem; width: 2px; background: var(--muted-foreground) }

@media (prefers-reduced-motion: no-preference) {
  .block { animation: grow 0.45s ease-out }
}

@keyframes grow { from { width: 0 } }
