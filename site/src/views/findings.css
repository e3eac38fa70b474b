.findings { display: grid; gap: 6px }
button.note { width: 100%; padding-inline: 0; border-radius: 6px }
button.note:hover { background: var(--muted) }
.phases, .missed, .red_light { --tone: var(--fault) }
.drift { --tone: var(--drift) }
