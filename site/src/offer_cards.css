.offers {
  display: grid;
  grid-template-columns: repeat(auto-fit, minmax(min(100%, 24rem), 1fr));
  gap: 1.25rem;
  margin-bottom: 1.25rem;
}

.offer { align-content: start }
.offer > h2 { flex: none }
.waiting { border-color: var(--glove); box-shadow: 0 0 0 2px var(--glove) }

/* Offers are private, and a printout is for everyone. */
@media print {
  .offers { display: none }
}
