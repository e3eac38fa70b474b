.phases { display: flex; height: 22px; margin-bottom: 4px; overflow: hidden; border-radius: 6px }

.phases span {
  display: flex;
  flex-basis: 0;
  justify-content: center;
  align-items: center;
  overflow: hidden;
  color: var(--paper);
}

.go { background: var(--green) }
.change { background: var(--amber) }
.walk { background: light-dark(#51606d, #a5b3bf) }
h3 small { font-weight: 400 }

.faults {
  display: grid;
  gap: 8px;
  justify-items: start;
  padding: 8px 10px;
  border-radius: var(--radius);
  background: color-mix(in srgb, var(--red) 11%, transparent);
  font-size: 0.85rem;
}

.faults p { margin: 0 }
.faults b { color: var(--fault) }
