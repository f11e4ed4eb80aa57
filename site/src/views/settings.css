.pair { display: grid; grid-template-columns: 1fr 1fr; gap: 0.6rem }
.pair :is(input, select) { width: 100%; min-width: 0 }
