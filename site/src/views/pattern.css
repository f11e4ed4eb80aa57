.options { display: flex; flex-wrap: wrap; gap: 0.5rem 1.5rem; margin-bottom: 1.25rem }

h3 { margin: 1.5rem 0 0.5rem; font-size: 1.2rem; break-after: avoid }
.charts { display: flex; flex-wrap: wrap; gap: 1.25rem 1.5rem; margin-top: 1rem }
