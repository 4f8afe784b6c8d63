@import "stet/look";

@palette { color: #2450c8; gray: warm }

:root {
  --radius: 0.75rem;

  /* The yellow of rubber gloves marks what's waiting for you. */
  --glove: #ffd84d;
  --on-glove: #2b2100;
}

h1 { font-size: 2rem; font-weight: 800; letter-spacing: -0.02em }
main, dialog { overflow-wrap: anywhere }

.slim { max-width: 28rem }
.bare { margin: 0; padding: 0; list-style: none }
.bare > li { margin: 0 }
.cleanup-header { flex-wrap: nowrap; align-items: start }

/* A wide column, and a narrow one that goes under it on a phone. */
.with-aside {
  display: grid;
  grid-template-columns: minmax(0, 1fr);
  align-items: start;
  gap: 1.5rem;
}

@media (min-width: 60rem) {
  .with-aside { grid-template-columns: minmax(0, 1fr) 23rem }
}

.sign-in { width: 100%; max-width: 24rem; margin-inline: auto }
.signed-out { visibility: hidden }
.sign-in-again { width: 26rem; border: 0; background: none; box-shadow: none }
.sign-in-again[open] { display: grid; gap: 1rem }
.sign-in-again > .row { order: -1 }
.sign-in-again::backdrop { background: var(--background) }
fieldset[name=code] { display: contents }
