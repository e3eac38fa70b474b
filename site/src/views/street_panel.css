.street-tabs { display: flex; align-items: center; gap: 8px }
.street-tabs :global([role=tablist]) { flex: 1; min-width: 0 }
.sheet { display: flex; flex-direction: column; gap: 12px; margin: -4px 0 0; padding: 0 }
.sheet > * { margin: 0 }

.waves { display: grid; grid-template-columns: repeat(auto-fit, minmax(190px, 1fr)); gap: 12px }
.wave-card {
  display: flex;
  flex-direction: column;
  gap: 2px;
  padding: 8px 12px;
  border-radius: var(--radius);
  background: color-mix(in srgb, var(--wave) 9%, transparent);
}

.wave-card.forward { --wave: var(--forward) }
.wave-card.backward { --wave: var(--backward) }
.wave-card label { display: flex; gap: 8px; align-self: start; align-items: center }
.wave-card input:checked { border-color: var(--wave); background-color: var(--wave) }

.verdict, .pieces { margin: 0 }
.verdict strong { color: var(--wave); font-size: 1.6rem; line-height: 1.2; letter-spacing: -0.02em }
.verdict.broken strong { color: var(--fault) }
.pieces { padding: 0; list-style: none; color: var(--muted-foreground); font-size: 0.78rem }
.pieces li { display: flex; justify-content: space-between; align-items: center; gap: 6px; margin: 0; overflow-wrap: anywhere }
.pieces button { flex: none; color: var(--wave) }
.marked-note b { color: var(--marked) }
