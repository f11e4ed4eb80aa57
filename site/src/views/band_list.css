.bands { display: block; margin: 0; padding: 0; list-style: none }

.band {
  display: grid;
  grid-template-columns: minmax(0, 1fr) 5.5rem auto;
  align-items: center;
  column-gap: 0.75rem;
  width: 100%;
}

.caption { display: grid; line-height: 1.2 }
.caption strong { font-family: var(--font-heading); font-weight: 600 }
.buttons { display: flex }
.locked .lock { background: var(--primary); color: var(--primary-foreground) }
