.pair { display: grid; grid-template-columns: 1fr 1fr; align-items: end; gap: 0.6rem }
.pair select { width: 100%; min-width: 0 }

/* The hint changes as she presses on another control, so it keeps its height whatever it says. */
.hint { display: flex; align-items: center; gap: 0.4em; height: 1lh; white-space: nowrap }
