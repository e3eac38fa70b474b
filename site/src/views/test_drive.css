.departure {
  display: flex;
  align-items: center;
  gap: 8px;
  font-size: 0.8rem;
  font-variant-numeric: tabular-nums;
  white-space: nowrap;
}

.departure input { width: 130px; min-height: 0 }
.play { width: 80px }

.overlay { position: absolute; inset: 0; overflow: hidden; pointer-events: none }
.overlay svg { width: 100%; height: 100% }

.trail {
  fill: none;
  stroke: color-mix(in srgb, currentColor 55%, var(--foreground));
  stroke-width: 2.5;
  stroke-linejoin: round;
  vector-effect: non-scaling-stroke;
}

.playhead { position: absolute; inset-block: 0; border-left: 1px solid var(--muted-foreground) }

.forward { color: var(--forward) }
.backward { color: var(--backward) }

i.car {
  position: absolute;
  width: 15px;
  height: 15px;
  border: 2px solid #ffffff;
  border-radius: 50%;
  background: currentColor;
  box-shadow: 0 1px 4px #00000099;
  translate: -50% -50%;
}

circle.car { fill: currentColor; stroke: #ffffff; stroke-width: 1.5; pointer-events: none }

/* On the map a car keeps to its lane, and waits just short of the junction. */
.east_west.forward { translate: -11px 3px }
.east_west.backward { translate: 11px -3px }
.north_south.forward { translate: -3px -11px }
.north_south.backward { translate: 3px 11px }
