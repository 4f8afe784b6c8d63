.invite {
  display: grid;
  grid-template-columns: minmax(0, 1fr) auto;
  align-items: end;
  gap: 0.5rem;
  padding-top: 1rem;
  border-top: 1px solid var(--border);
}
