.chart { max-width: 100%; margin: 0; break-inside: avoid }
.chart.written { width: 100% }
figcaption { margin-bottom: 0.35rem; color: inherit; break-after: avoid }
h4 { margin: 0; font-family: var(--font-heading); font-size: 1rem }
.turned { font-size: 0.85rem; font-style: italic; font-weight: normal }
p { margin: 0; font-size: 0.8rem }
.repeat { color: var(--muted-foreground) }
.cut { break-before: avoid }
.key { display: flex; flex-wrap: wrap; column-gap: 0.75rem }

/* This wraps to its chart's width, so that as many charts fit on a sheet. */
.reason { contain: inline-size; font-style: italic }

.yarn { display: inline-flex; align-items: center; gap: 0.35em }
.yarn svg { flex: none; width: 1em; height: 1em; stroke: #888 }

.grid { display: block; max-width: 100%; height: auto; margin-bottom: 0.4rem; break-inside: avoid }
.rules { fill: none; stroke: #8a8a8a; stroke-width: 0.05 }
.accents { fill: #fff; stroke: #333; stroke-width: 0.07 }
text { font-size: 0.6px; fill: currentColor }
.stitch { text-anchor: middle }

ol { columns: 18rem; margin: 0; padding: 0; font-size: 0.8rem }
li { margin: 0 0 0 2.5em; break-inside: avoid }
