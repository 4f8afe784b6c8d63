.invitation { width: 100%; max-width: 26rem; margin: 3rem auto; text-align: center }

.invitation > :global(svg) {
  width: 3rem;
  height: 3rem;
  margin-inline: auto;
  color: var(--primary-text);
}

.invitation > .primary { width: 100% }
