.colorways { display: grid; grid-template-columns: repeat(3, 1fr); gap: 0.5rem }
.colorways button { display: grid; grid-template-columns: 1fr; gap: 0.15rem; font-size: 0.8rem; text-align: center }

.stripes { display: flex; height: 1.25rem; border-radius: 0.3rem; overflow: hidden; outline: 1px solid var(--border) }
.stripes span { flex: 1 }
button:hover .stripes { outline: 2px solid var(--primary) }

.yarns { display: grid; gap: 0.3rem; margin: 0; padding: 0; list-style: none; outline: none }
.yarns li { display: grid; grid-template-columns: auto 0.8rem minmax(0, 1fr) auto; align-items: center; gap: 0.5rem; margin: 0 }

/* The color field is invisible, and lies over a picture of a ball of yarn. */
.ball { position: relative; width: 2rem; height: 2rem; border-radius: 50%; box-shadow: inset -3px -3px 6px #0003, inset 2px 2px 5px #fff5 }
.ball:has(:focus-visible) { outline: 2px solid var(--primary); outline-offset: 2px }
.ball::before, .ball::after { content: ""; position: absolute; inset: 0; border-radius: 50% }
.ball::before { background: repeating-radial-gradient(circle at -30% -30%, #0000 0 3px, #0004 4px); clip-path: polygon(0 0, 100% 0, 0 100%) }
.ball::after { background: repeating-radial-gradient(circle at -30% 130%, #0000 0 3px, #0004 4px); clip-path: polygon(100% 100%, 100% 0, 0 100%) }
.ball input { position: absolute; z-index: 1; inset: 0; width: 100%; height: 100%; min-height: 0; opacity: 0; cursor: pointer }
