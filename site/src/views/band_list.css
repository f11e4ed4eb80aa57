.intro { display: flex; align-items: center; justify-content: space-between; gap: 1rem; margin-bottom: 0.75rem }
.intro p { margin: 0 }
.intro button { flex: none }

/* The rows lose their frames, so that the bands meet as one fabric. */
.bands { display: block }
.bands :global(.sortable-row) { gap: 0; margin: 0; padding: 0; border: 0; border-radius: 0; background: none }
.bands :global(.sortable-handle) { margin-inline-start: -0.75rem; opacity: 0.6 }

.band {
  position: relative;
  align-self: stretch;
  display: grid;
  grid-template-columns: minmax(0, 1fr) 1.5rem 5.5rem auto;
  align-items: center;
  column-gap: 0.5rem;
  width: 100%;
}

.ordinal { text-align: end; font-variant-numeric: tabular-nums }
.caption { display: grid; line-height: 1.2 }
.caption strong { font-family: var(--font-heading); font-weight: 600 }
.turned { font-size: 0.75rem; font-style: italic }
.buttons { display: flex }
.locked .lock { background: var(--primary); color: var(--primary-foreground) }
.badge { position: absolute; top: 0.5rem; left: 0.5rem; background: var(--paper) }

/* There's no room for a caption on a phone, so "turned" goes on the corner of the picture. */
@media (width < 36rem) {
  .band { grid-template-columns: minmax(0, 1fr) 1.25rem auto; column-gap: 0.25rem }
  .caption { position: absolute; grid-area: 1 / 1 / 2 / 2; right: 0.25rem; bottom: 0.125rem }
  .caption strong, .caption small { display: none }
  .turned { display: block; padding-inline: 0.35rem; border-radius: var(--radius); background: var(--paper) }
}
