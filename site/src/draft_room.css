.tiles { display: grid; grid-template-columns: repeat(auto-fill, minmax(14rem, 1fr)); gap: 0.75rem }

.tile {
  display: grid;
  grid-template: "icon name name" 1fr "length length button" 2.4rem / auto minmax(0, 1fr) auto;
  gap: 0.75rem;
  padding: 1rem;
}

.tile > div { grid-area: name }

.tile > button {
  grid-area: button;
  border-color: transparent;
  background: var(--glove);
  color: var(--on-glove);
  font-weight: 700;
}

.tile h3 { margin: 0; font-size: 1rem }

.length {
  grid-area: length;
  margin: 0;
  align-self: center;
  color: var(--muted-foreground);
  white-space: nowrap;
}

.length b { color: var(--foreground); font-size: 1.5rem; font-weight: 800 }

/* The totals come first in one column, and go beside the jobs when there's room for two. */
@media (min-width: 60rem) {
  .draft-room { grid-template-rows: auto 1fr }
  .free-jobs { grid-area: 1 / 1 / span 2 }
}

@media (max-width: 40rem) {
  .tiles { grid-template-columns: minmax(0, 1fr); gap: 0.5rem }
  .tile { display: flex; align-items: center; padding: 0.75rem }
  .tile > div { flex: 1 }
  .length b { font-size: 1.1rem }
}
