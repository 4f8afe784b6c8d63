@import "stet/look";

@palette { color: #2450c8; gray: warm }

:root {
  --radius: 0.75rem;

  /* The yellow of rubber gloves marks what's waiting for you. */
  --glove: #ffd84d;
  --on-glove: #2b2100;

  --suds:
    radial-gradient(circle at 97% 5%, #ffffff1c 4.5rem, transparent 4.55rem),
    radial-gradient(circle at 82% 105%, #ffffff14 3rem, transparent 3.05rem),
    radial-gradient(circle at 74% 25%, #ffffff14 1.1rem, transparent 1.15rem),
    #1b3a94;
}

h1 { font-size: 2rem; font-weight: 800; letter-spacing: -0.02em }
main, dialog, #notices { overflow-wrap: anywhere }

/* The look keeps these to one line, but they can have a person's name in them. */
.banner > button, .summary .badge, [role=menuitem] { white-space: normal }
[role=menuitem] { height: auto; overflow-wrap: anywhere }

.stack > h2, .row > h2 { margin-block: 0 }
.slim { max-width: 28rem }
.ideas { --gap: 0.4rem }
.bare { margin: 0; padding: 0; list-style: none }
.bare > li { margin: 0 }
.cleanup-header { flex-wrap: nowrap; align-items: start }

/* A wide column, and a narrow one that goes under it on a phone. */
.with-aside {
  display: grid;
  grid-template-columns: minmax(0, 1fr);
  align-items: start;
  gap: 1.5rem;
}

@media (min-width: 60rem) {
  .with-aside { grid-template-columns: minmax(0, 1fr) 23rem }
}

/* Each seat in the order has a color. Neighbors are far apart on the wheel. */
.seat-1 { --hue: 250 }
.seat-2 { --hue: 35 }
.seat-3 { --hue: 155 }
.seat-4 { --hue: 315 }
.seat-5 { --hue: 195 }
.seat-6 { --hue: 5 }
.seat-7 { --hue: 125 }
.seat-8 { --hue: 285 }
.seat-9 { --hue: 65 }
.seat-10 { --hue: 220 }
.seat-11 { --hue: 340 }
.seat-12 { --hue: 95 }

[class*="seat-"] {
  --seat: light-dark(oklch(0.56 0.14 var(--hue)), oklch(0.72 0.12 var(--hue)));
  --seat-soft: light-dark(oklch(0.92 0.05 var(--hue)), oklch(0.34 0.06 var(--hue)));
  --seat-text: light-dark(oklch(0.36 0.1 var(--hue)), oklch(0.92 0.05 var(--hue)));
}

.face { flex: none; background: var(--seat-soft); color: var(--seat-text) }

/* A color stands for a seat in one cleanup, so the top bar's avatar has none. */
.own-face { background: var(--muted); color: var(--foreground); box-shadow: 0 0 0 1px var(--border) }

.name-tag, .line { display: flex; align-items: center; gap: 0.6rem; min-width: 0 }
.line { flex: 1 }
.line > button { flex: none }
.name-tag > .words { display: flex; flex-wrap: wrap; align-items: center; gap: 0 0.6rem }

.two-lines { display: grid; min-width: 0; line-height: 1.3 }
.two-lines > small { color: var(--muted-foreground); font-weight: 400 }
.has-list { display: flex; align-items: center; gap: 0.2rem; color: light-dark(#c2255c, #f783ac) }
.has-list > svg { width: 0.75rem; height: 0.75rem; fill: currentColor }

.facts {
  display: grid;
  grid-template-columns: max-content minmax(0, 1fr);
  align-items: baseline;
  gap: 0.5rem 1.25rem;
  margin: 0;
}

.facts > dt { color: var(--muted-foreground) }
.facts > dd { margin: 0 }

.room-icon {
  display: grid;
  flex: none;
  place-items: center;
  width: 2.1rem;
  height: 2.1rem;
  border-radius: 0.6rem;
  background: color-mix(in oklab, var(--primary) 10%, transparent);
  color: var(--primary-text);
}

.rank {
  flex: none;
  min-width: 1.25rem;
  color: var(--muted-foreground);
  font-weight: 700;
  font-variant-numeric: tabular-nums;
  text-align: center;
}

/* The band across a cleanup that says what happens next. */
.banner {
  display: flex;
  flex-wrap: wrap;
  align-items: center;
  gap: 1rem 1.25rem;
  padding: 1.25rem 1.5rem;
  border-radius: calc(var(--radius) * 1.5);
  background: var(--suds);
  color: white;
}

.banner > div { flex: 1 1 12rem }
.banner > div > p { margin: 0 }

.banner > div > h2 {
  margin: 0.1rem 0 0.2rem;
  color: inherit;
  font-size: 1.6rem;
  font-weight: 800;
  line-height: 1.25;
}

.banner > .face { width: 3.5rem; height: 3.5rem; font-size: 1.4rem; box-shadow: 0 0 0 3px white }
.banner > svg { width: 2.75rem; height: 2.75rem; color: var(--glove) }

.banner > button {
  max-width: 100%;
  height: auto;
  min-height: var(--control-height);
  padding-block: 0.35rem;
  border-color: transparent;
  background: var(--glove);
  color: var(--on-glove);
  font-weight: 700;
  line-height: 1.25;
}

.banner > button:focus-visible { outline: 2px solid white; outline-offset: 2px }
.for-me > button:focus-visible { outline-color: var(--on-glove) }
.for-me { background-color: var(--glove); color: var(--on-glove) }
.for-me > button { background: var(--on-glove); color: white }
.eyebrow { font-size: 0.75rem; font-weight: 700; letter-spacing: 0.08em; opacity: 0.85 }

@media (max-width: 40rem) {
  h1 { font-size: 1.4rem }
  .banner { gap: 0.75rem 1rem; padding: 1rem }
  .banner > div > h2 { font-size: 1.25rem }
  .banner > button { width: 100% }
}

/* The narrowest phones need this room for the names. */
@media (max-width: 23rem) {
  .room-icon, .lineup .face { display: none }
}

/* A printout is for the fridge door, so it has just the lists. */
@media print {
  .banner, [role=tablist] { display: none }
}

.sign-in { width: 100%; max-width: 24rem; margin-inline: auto }
.signed-out { visibility: hidden }
.sign-in-again { width: 26rem; border: 0; background: none; box-shadow: none }
.sign-in-again[open] { display: grid; gap: 1rem }
.sign-in-again > .row { order: -1 }
.sign-in-again::backdrop { background: var(--background) }
fieldset[name=code] { display: contents }
