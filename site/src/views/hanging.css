.hanging { display: block; width: 100%; max-height: max(22rem, 100dvh - 16.5rem); overflow: visible }
.rail { fill: #a97c50; stroke: #7c5633; stroke-width: 0.4 }
.fringe { fill: none; stroke-width: 0.8; stroke-linecap: round }
.knot { stroke-width: 2.2 }

@media screen {
  .end-of-scarf { filter: drop-shadow(1px 1px 1.5px #0006) }
}

.turn { display: flex; align-items: center; gap: 0.75rem; white-space: nowrap; color: var(--muted-foreground) }
.turn input { flex: 1; min-width: 0 }

.sizes { display: grid; grid-template-columns: auto 1fr; align-items: baseline; gap: 0.15rem 1rem; margin: 0 }
.sizes dt, .sizes dd { margin: 0; font-size: inherit }
.sizes dd { text-align: end }
