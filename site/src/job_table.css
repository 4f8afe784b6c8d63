.jobs :global(td.wrap) { width: 100%; padding-block: 0.5rem }
.jobs :global(td:not(.wrap)) { white-space: nowrap }
