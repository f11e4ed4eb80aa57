.materials { --background: var(--paper); margin-bottom: 0.4rem }
.materials :global(:is(tr, th, td)) { height: auto; padding-block: 0.3rem }
