.findings { display: grid; gap: 6px; outline: 0 }
.heading { min-height: 30px }

/* This keeps Bring back out of the column of Dismiss buttons, where a second click would land. */
.row { --gap: 8px; padding-inline-end: 64px }
li { display: grid; grid-template-columns: minmax(0, 1fr) auto; align-items: start; gap: 2px }

/* A change of plan replaces hundreds of rows, so only those in view are laid out. */
li { content-visibility: auto; contain-intrinsic-block-size: auto 60px; overflow-clip-margin: 4px }
.always { width: min-content; padding: 5px 8px; font-size: 0.72rem; line-height: 1.3; text-align: end }
button.note { width: 100%; padding-inline: 0; border-radius: 6px }
button.note:hover { background: var(--muted) }
.phases, .missed, .red_light { --tone: var(--fault) }
.drift { --tone: var(--drift) }
