.bring-back {
  display: flex;
  flex-wrap: wrap;
  align-items: center;
  gap: 1rem 1.5rem;
  margin-bottom: 1.5rem;
  border-color: var(--glove);
  box-shadow: 0 0 0 2px var(--glove);
}

.bring-back > hgroup { flex: 1 1 20rem; margin: 0 }

@media (max-width: 40rem) {
  .bring-back > button { width: 100% }
}
