.welcome { display: grid; min-height: 100dvh }
.door { display: grid; align-content: center; gap: 1rem; padding: 1.5rem }

.pitch {
  display: grid;
  align-content: center;
  padding: clamp(1.5rem, 6vw, 6rem);
  background: var(--suds);
  color: white;
}

.pitch :global(svg) { flex: none; width: 1.5rem; height: 1.5rem; color: var(--glove) }
.pitch .logo { width: 3.5rem; height: 3.5rem }
.pitch h1 { margin: 0.75rem 0 0.25rem; color: inherit; font-size: clamp(2rem, 5vw, 3.75rem) }
.pitch > p { margin: 0 0 1.5rem; font-size: clamp(1.1rem, 2vw, 1.35rem) }
.pitch li { display: flex; gap: 1rem; padding-block: 0.5rem; font-size: 1.05rem }

@media (min-width: 60rem) {
  .welcome { grid-template-columns: 6fr 5fr }
}
