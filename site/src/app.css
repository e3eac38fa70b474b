.app { display: flex; flex-direction: column; min-height: 100dvh; background: var(--desk) }
.workspace { flex: 1; min-height: 0; margin: 0; padding: 0 }
main { height: 100% }

.column {
  display: flex;
  flex-direction: column;
  gap: 16px;
  min-width: 0;
  padding: 14px 16px;
  background: var(--paper);
}

.column.street { padding-top: 6px; background: var(--desk) }

.column.details > :global(section + section) {
  padding-top: 14px;
  border-top: 1px solid var(--border);
}

.stacked { display: grid; grid-template-columns: repeat(auto-fit, minmax(min(380px, 100%), 1fr)) }
.stacked .street { grid-area: 1 / 1 / 2 / -1 }

@media screen and (min-width: 1120px) {
  .app { height: 100dvh }
  .column { min-height: 100% }
  .column.groups { height: 100% }
}

.top-bar {
  display: grid;
  grid-template-columns: 1fr auto 1fr;
  align-items: center;
  gap: 8px 16px;
  padding: 8px 16px;
  background: var(--asphalt);
  color: #f1f5f4;
}

h1 {
  display: flex;
  align-items: center;
  gap: 10px;
  margin: 0;
  font-size: 1.1rem;
  white-space: nowrap;
}

h1 small { color: #a3b2ba; font-size: 0.8rem; font-weight: 400; letter-spacing: 0 }
.tools { display: flex; justify-content: end; gap: 2px }

.lamps { display: flex; gap: 3px; padding: 5px 6px; border-radius: 99px; background: #05090c }
.lamps i { width: 10px; height: 10px; border-radius: 50%; background: #6b2b2b }
.lamps i:nth-child(2) { background: #6b5520 }
.lamps i:nth-child(3) { background: var(--green); box-shadow: 0 0 8px var(--green) }

.plans {
  gap: 2px;
  padding: 3px;
  border: 0;
  border-radius: 99px;
  background: #05090c;
  box-shadow: none;
}

.plans :global([role=tab]) {
  flex: 1;
  min-height: 30px;
  margin: 0;
  padding: 0 16px;
  border: 0;
  border-radius: 99px;
  box-shadow: none;
}

.plans :global([aria-selected=true]) { background: #f1f5f4; color: var(--asphalt) }
.flag { display: flex; color: #e04848 }

@media (max-width: 700px) {
  .top-bar { grid-template-columns: 1fr auto }
  .plans { grid-area: 2 / 1 / 3 / 3 }
}
