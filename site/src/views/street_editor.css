.street-tools { align-items: end }
.street-tools :global(label) { gap: 2px; font-size: 0.78rem }
h2 small { font-weight: 400 }
