.checklists {
  display: grid;
  grid-template-columns: repeat(auto-fit, minmax(min(100%, 24rem), 1fr));
  gap: 1.25rem;
}

.checklist { align-content: start; break-inside: avoid }
.tally { font-size: 0.875rem; font-weight: 500 }
.meter { height: 0.5rem; overflow: hidden; border-radius: 1rem; background: var(--muted) }
.meter > span { display: block; height: 100%; background: var(--seat); transition: width 0.3s }

li + li { border-top: 1px solid var(--border) }
label { gap: 0.85rem; width: 100%; padding-block: 0.65rem; color: inherit; opacity: 1 }
input { width: 1.4rem; height: 1.4rem }
.what { font-weight: 600 }
.length { margin-inline-start: auto; white-space: nowrap }
.done .what { color: var(--muted-foreground); text-decoration: line-through }

.again { margin-top: 1.5rem }

@media print {
  .again { display: none }
}
