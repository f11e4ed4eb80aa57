@import "stet/look";

@palette { color: #2d5c46; gray: warm }

:root {
  --font-heading: "Iowan Old Style", "Palatino Linotype", Palatino, Georgia, serif;
  --linen: light-dark(#f6f1e6, #1a1815);
  --paper: light-dark(#fffdf8, #24211d);
}

body { background: var(--linen) }
h1, h2, h3 { font-family: var(--font-heading) }
h1 { font-size: 2.1rem; font-weight: 600 }
h2 { font-size: 1.25rem; font-weight: 600 }
button.outlined { border: 1px solid var(--primary); background: var(--paper); color: var(--primary-text) }

.page {
  display: grid;
  grid-template-columns: 15.5rem minmax(0, 1fr) clamp(13rem, 22vw, 21rem);
  align-items: start;
  gap: 1.25rem 1.75rem;
  max-width: 92rem;
  margin-inline: auto;
  padding: 1.25rem 1.75rem 3rem;
}

.masthead { grid-column: 1 / -1; display: flex; flex-wrap: wrap; align-items: center; justify-content: space-between; gap: 0.75rem }
.controls { display: grid; gap: 1.25rem }
.controls .stack { gap: 0.6rem }
.preview { position: sticky; top: 1rem; display: grid; gap: 0.6rem }
main { padding: 0.5rem 1.25rem 1.5rem; border: 1px solid var(--border); border-radius: 0.75rem; background: var(--paper) }
[role=tabpanel] { padding-top: 1rem }

/* "New valley" stays in reach while the lower bands are being locked. */
@media screen and (width >= 70rem) {
  .controls { position: sticky; top: 0; max-height: 100dvh; margin: -0.5rem; padding: 0.5rem; overflow-y: auto; scrollbar-width: thin }
}

@media screen and (width < 70rem) {
  .page { grid-template-columns: 15rem minmax(0, 1fr); grid-template-rows: auto auto 1fr }
  main { grid-area: 2 / 2 / span 2 }
}

/* On a phone, the fabric comes straight after the seed, and the other settings follow it. */
@media screen and (width < 50rem) {
  .page { display: flex; flex-direction: column; align-items: stretch; padding-inline: 0.75rem }
  .controls { display: contents }
  .controls > :not(:first-child), .preview { order: 1; position: static }
  main { padding-inline: 0.75rem }
}

@media screen {
  .paper-only { display: none }
}

@media print {
  @page { margin: 14mm }
  body { background: none }
  .page { display: block; padding: 0 }
  .masthead, aside, dialog, [role=tablist], .screen-only { display: none !important }
  main, [role=tabpanel] { padding: 0; border: 0; background: none }
}
