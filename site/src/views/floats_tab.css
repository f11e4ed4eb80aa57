.intro { display: grid; gap: 0.5rem; margin-bottom: 1rem }
.intro p { min-height: 2lh; color: var(--muted-foreground) }

.strands { display: grid; grid-template-columns: minmax(0, 1fr) 7rem; gap: 0.75rem }
.strands > div { display: grid; align-content: center; line-height: 1.2 }
.strands > :global(svg) { background: #fff; overflow: hidden }
strong { font-family: var(--font-heading); font-weight: 600 }

.floats { fill: none; stroke-width: 0.26; stroke-linecap: round }
.edges { stroke: #0004; stroke-width: 0.4 }
.faded { opacity: 0.4 }
.snags { stroke: #d61f3c; stroke-width: 0.32 }
.accents { fill: #fff; stroke: #222; stroke-width: 0.14 }
.join { stroke: #222; stroke-width: 0.14; stroke-dasharray: 0.6 0.4 }
