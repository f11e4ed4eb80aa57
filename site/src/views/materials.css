.materials { --background: var(--paper); margin-bottom: 0.4rem }
.materials :global(:is(tr, th, td)) { height: auto; padding-block: 0.3rem }

/* With her amounts there are six columns, which have to fit the paper. A phone drops the stitches. */
.with-amounts :global(:is(th, th *)) { white-space: normal; vertical-align: bottom }
.with-amounts :global(:is(th, td)) { padding-inline: 0.2rem }
.with-amounts :global(:is(td:first-child, .yarn)) { white-space: normal; overflow-wrap: anywhere }

/* On paper, only a word that's wider than any of 12 letters is broken, and the headings wrap first. */
@media print {
  .materials :global(.yarn span) { max-width: 14em; overflow-wrap: break-word }
  .with-amounts :global(th:first-child) { width: 100% }
  .with-amounts :global(:is(th, td)) { padding-inline: 0.3rem }
}

@media screen and (width < 36rem) {
  .with-amounts :global(:is(th, td):nth-child(2)) { display: none }
  .with-amounts :global(th:first-child) { width: 40% }
}
