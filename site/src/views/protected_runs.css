.protected-runs { display: grid; gap: 6px }

.protected-runs li {
  --tone: var(--forward);

  display: grid;
  grid-template-columns: minmax(0, 1fr) auto;
  align-items: start;
  gap: 2px;
  padding-bottom: 6px;
}

.protected-runs li.missed { --tone: var(--fault) }
.standing { display: flex; grid-column: 1 / -1; align-items: center; gap: 8px; padding-inline-start: 24px }
.standing :global(label) { display: flex; align-items: center; gap: 6px; margin-inline-start: auto; font-size: 0.78rem }
.standing :global(.input) { width: 68px; min-height: 28px }
.standing :global(input) { width: 100%; min-width: 0; min-height: 0; text-align: end }
.protected-runs .note { padding-inline: 0; border-radius: 6px }
.protected-runs .note:hover { background: var(--muted) }
.protected-runs .note[aria-pressed=true] { background: color-mix(in srgb, var(--marked) 15%, transparent) }
