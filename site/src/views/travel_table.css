.travel :global(:is(th, td)) { background: var(--paper) }
.travel :global(td) { padding-block: 4px }

/* The names give way in a narrow pane, so that no field has to be scrolled to. */
.travel :global(table) { min-width: 0 }
.travel :global(th:first-child) { width: auto }
.travel :global(th.numeric) { width: 88px }
.travel :global(.numeric) { padding-inline: 0 }
.travel :global(.wrap) { overflow-wrap: anywhere }

.travel :global(.input) { display: inline-flex; width: 80px }
.travel :global(input) { width: 100%; min-width: 0; text-align: end }
small { display: block; font-weight: 400 }
