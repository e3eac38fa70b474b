.travel :global(:is(th, td)) { background: var(--paper) }
.travel :global(td) { padding-block: 4px }
.travel :global(.input) { display: inline-flex; gap: 4px; width: 78px; padding-inline: 6px }
.travel :global(input) { width: 100%; min-width: 0; text-align: end }
small { display: block; font-weight: 400 }
