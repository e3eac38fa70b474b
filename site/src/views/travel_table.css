.travel { --background: var(--paper) }
.travel :global(td) { padding-block: 4px }
.travel :global(.input) { display: inline-flex; width: 84px }
.travel :global(input) { width: 100%; min-width: 0; text-align: end }
small { display: block; font-weight: 400 }
