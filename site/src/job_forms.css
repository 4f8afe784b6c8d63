.new-job {
  display: grid;
  grid-template-columns: minmax(0, 1fr) 9.5rem 5.5rem auto;
  align-items: start;
  gap: 0.75rem;
  max-width: none;
}

/* This is a label's height, so that the button stays beside the fields when one has a message. */
.new-job > button { margin-top: 1.6rem }

/* The editor is drawn in a table's cell, and would inherit its alignment. */
.job-editor { text-align: start; white-space: normal }

@media (max-width: 40rem) {
  .new-job { grid-template-columns: minmax(0, 1fr) 5rem auto }
  .new-job > :global(:first-child) { grid-column: 1 / -1 }
}
