.jobs :global(td.wrap) { width: 100%; padding-block: 0.5rem }
.jobs :global(td:not(.wrap)) { white-space: nowrap }

/* Names wrap, so the table can be narrower than it asks to be, and fit a phone. */
.jobs :global(table) { min-width: 0 }
