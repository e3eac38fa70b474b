.outline { display: flex; flex: 1; flex-direction: column; gap: 6px; min-height: 240px }
.rows { flex: 1; min-height: 0; margin-inline: -8px; border: 0; background: none }

.entry, .titles { display: flex; flex: 1; align-items: center; min-width: 0 }
.entry > :global(svg) { flex: none; margin-inline-end: 6px; color: var(--muted-foreground) }
.entry.group .name { font-weight: 600 }
.name { overflow: hidden; text-overflow: ellipsis; white-space: nowrap }
.flag { display: flex; margin-inline-start: 5px; color: var(--fault) }

.titles {
  flex: none;
  padding: 4px 0;
  border-bottom: 1px solid var(--border);
  color: var(--muted-foreground);
  font-size: 0.72rem;
}

.titles .name { flex: 1 }
.figure { flex: none; width: 42px; text-align: end; font-variant-numeric: tabular-nums }
.cycle { margin-inline-start: auto; color: var(--muted-foreground) }
.cycle.own { color: var(--primary-text); font-weight: 700 }
.start { font-weight: 600 }
