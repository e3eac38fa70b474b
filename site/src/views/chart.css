.chart {
  --labels-least: 110px;
  --labels-most: 42cqw;

  display: grid;
  grid-template-columns: auto 1fr;
  gap: 2px;
  padding: 0 12px 22px 0;
  container-type: inline-size;
  user-select: none;
}

/* The labels hang outside the plot, so an unseen copy of the names makes room for the longest. */
.chart::before { content: attr(data-names) / ""; height: 0; overflow: hidden; white-space: pre }
.chart::before, .stop-label b { font-size: 0.8rem; font-weight: 600 }
.chart::before, .stop-label {
  box-sizing: border-box;
  min-width: var(--labels-least);
  max-width: var(--labels-most);
  padding-inline: 6px;
}

.plot { position: relative }
.plot > svg { position: absolute; inset: 0; width: 100%; height: 100%; overflow: hidden }

.tick {
  position: absolute;
  inset-block: 0;
  border-left: 1px solid color-mix(in srgb, var(--border) 70%, transparent);
}

.tick span, .axis-name {
  position: absolute;
  top: 100%;
  padding-top: 3px;
  color: var(--muted-foreground);
  font-size: 0.72rem;
}

.tick span { translate: -50% }
.axis-name { right: calc(100% + 12px) }

.forward { color: var(--forward) }
.backward { color: var(--backward) }
polygon { vector-effect: non-scaling-stroke }
.band { fill: currentColor; fill-opacity: 0.2; stroke: currentColor; stroke-opacity: 0.7 }
.marked { fill: var(--marked); fill-opacity: 0.3; stroke: var(--marked); stroke-width: 2 }
.stopped { fill: var(--red); fill-opacity: 0.09; stroke: var(--red); stroke-dasharray: 4 4 }

.boundary {
  position: absolute;
  inset-inline: 0;
  display: grid;
  place-items: center;
  color: var(--muted-foreground);
  pointer-events: none;
}

.boundary.drifts {
  background: repeating-linear-gradient(135deg, color-mix(in srgb, var(--amber) 22%, transparent) 0 2px, transparent 2px 9px);
  color: var(--drift);
}

.boundary span {
  padding: 1px 10px;
  border: 1px solid;
  border-radius: 12px;
  background: var(--paper);
  font-size: 0.75rem;
  font-weight: 600;
  line-height: 1.25;
  text-align: center;
}

.stop { position: absolute; inset-inline: 0; height: 0 }
.stop-label {
  position: absolute;
  right: calc(100% + 6px);
  display: block;
  width: max-content;
  padding-block: 2px;
  border-radius: 6px;
  translate: 0 -50%;
  line-height: 1.2;
  text-align: end;
  white-space: nowrap;
}

.stop-label b { display: block; overflow: hidden; text-overflow: ellipsis }

.stop-label small {
  display: flex;
  justify-content: end;
  align-items: center;
  gap: 3px;
  color: var(--muted-foreground);
  font-size: 0.7rem;
}

.stop-label .flagged { color: var(--fault); font-weight: 600 }
.selected .stop-label { background: color-mix(in srgb, var(--primary) 15%, transparent) }

@media (max-width: 700px) {
  .chart { --labels-least: 86px }
  .boundary span { margin-inline: 16px; padding-inline: 4px; font-size: 0.68rem }
  .chart::before, .stop-label { padding-inline: 2px }
  .chart::before, .stop-label b { font-size: 0.72rem }
}
