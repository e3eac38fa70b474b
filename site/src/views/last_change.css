.last-change {
  display: flex;
  flex: none;
  flex-direction: column;
  gap: 4px;
  height: 170px;
  padding-top: 12px;
  border-top: 1px solid var(--border);
}

.notes { overflow: auto }
.worse { --tone: var(--fault) }
.better { --tone: var(--forward) }

/* Nothing is below it in a wide window, so there it can grow without moving a control. */
@media (min-width: 1120px) {
  .last-change { height: auto; max-height: 27% }
}
