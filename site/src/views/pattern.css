.options { display: flex; flex-wrap: wrap; gap: 0.5rem 1.5rem; margin-bottom: 1.25rem }

h3 { margin: 1.5rem 0 0.5rem; font-size: 1.2rem; break-after: avoid }
.charts { display: flex; flex-wrap: wrap; gap: 1.25rem 1.5rem; margin-top: 1rem }

h2 { font-size: 1.9rem; overflow-wrap: anywhere }
.facts { display: grid; align-items: baseline; grid-template-columns: auto 1fr; gap: 0.2rem 1rem; margin: 1rem 0 0 }
.facts dt, .facts dd { margin: 0 }
.facts dt { color: var(--muted-foreground) }
.steps { display: grid; gap: 0.3rem; padding-inline-start: 1.25rem }

@media print {
  /* The picture gives way if the table of yarn needs the room. */
  .cover { display: grid; grid-template-columns: minmax(min-content, 1fr) minmax(0, 36%); gap: 2rem }
  .cover :global(.hanging) { max-height: 12cm }
  .new-sheet { margin-top: 0; break-before: page }
}
