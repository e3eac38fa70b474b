.outline { display: flex; flex: 1; flex-direction: column; gap: 6px; min-height: 240px }
.rows { flex: 1; min-height: 0; margin-inline: -8px; border: 0; background: none }

.entry, .titles { display: flex; flex: 1; align-items: center; min-width: 0 }

/* A long name takes the whole row, and sends its figures to a line of their own. */
.rows :global([role=treeitem]) { height: auto; min-height: 28px }
.entry { flex-wrap: wrap; padding-block: 3px; line-height: 1.25 }
.title, .figures { display: flex; align-items: center; min-width: 0 }
.figures { margin-inline-start: auto }
.title > :global(svg) { flex: none; margin-inline-end: 6px; color: var(--muted-foreground) }
.entry.group .name { font-weight: 600 }
.name { min-width: 0; white-space: normal; overflow-wrap: anywhere }
.flag { display: flex; margin-inline-start: 5px; color: var(--fault) }

.titles {
  flex: none;
  padding: 4px 0;
  border-bottom: 1px solid var(--border);
  color: var(--muted-foreground);
  font-size: 0.72rem;
}

.titles .name { flex: 1 }
.figure { flex: none; width: 42px; text-align: end; font-variant-numeric: tabular-nums }
.cycle { color: var(--muted-foreground) }
.cycle.own { color: var(--primary-text); font-weight: 700 }
.start { font-weight: 600 }

@media (pointer: coarse) {
  .rows :global([role=treeitem]) { min-height: 40px }
}
