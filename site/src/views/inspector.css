.inspector { display: flex; flex-direction: column; gap: 10px }
h2 { display: flex; align-items: center; gap: 6px }

.start-sum {
  padding: 8px 10px;
  border-radius: var(--radius);
  background: color-mix(in srgb, var(--primary) 9%, transparent);
  overflow-wrap: anywhere;
}
