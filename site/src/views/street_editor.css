.street-tools { flex-wrap: nowrap; align-items: end }
.street-tools :global(button) { flex: none }
.street-tools :global(input) { width: 100% }
.street-tools :global(label) { gap: 2px; min-width: 0; font-size: 0.78rem }
details { margin: 0; padding: 0; border: 0 }
h2 small { font-weight: 400 }
