.map {
  flex: none;
  margin: 0;
  border-radius: 12px;
  background: var(--asphalt);
  print-color-adjust: exact;
}

svg { display: block; width: 100%; max-height: max(150px, 100dvh - 640px) }
.road, .lamp { cursor: pointer }

polyline {
  fill: none;
  stroke: #2a3743;
  stroke-width: 13;
  stroke-linecap: round;
  stroke-linejoin: round;
}

.shown polyline, .road:hover polyline { stroke: #46586a }
line { stroke: var(--lane); stroke-width: 2 }
line.drifts { stroke-dasharray: 3 3 }
.flows { --lane: var(--green) }
.stopped { --lane: var(--red) }
.drifts { --lane: var(--amber) }

/* Traffic keeps to the right. */
.east_west .forward { translate: 0 2.5px }
.east_west .backward { translate: 0 -2.5px }
.north_south .forward { translate: -2.5px 0 }
.north_south .backward { translate: 2.5px 0 }

text { fill: #a3b2ba; font-size: 10px }
.shown text { fill: #ffffff; font-weight: 600 }
.east_west text { translate: -8px 22px }
.east_west .room-west { translate: -14px 3px; text-anchor: end }
.north_south text { translate: 20px -13px; text-anchor: end }
.north_south .room-east { translate: 12px -8px; text-anchor: start }
:global(.zoomable-frame) .road:not(.shown) text { display: none }

.halo { fill: transparent }
.selected .halo { fill: #ffffff55 }
.housing { fill: #05090c; stroke: #c9d4da; stroke-width: 1.5 }
.short .housing { stroke: var(--red); stroke-width: 3.5 }
.aspect.north_south { rotate: 90deg }
.aspect.green { fill: var(--green) }
.aspect.amber { fill: var(--amber) }
.aspect.red { fill: var(--red); opacity: 0.55 }

figcaption {
  display: flex;
  flex-wrap: wrap;
  justify-content: center;
  gap: 2px 12px;
  margin: 0;
  padding: 0 6px 8px;
  color: #a3b2ba;
  font-size: 0.72rem;
}

figcaption span { display: flex; align-items: center; gap: 4px }
figcaption span::before { content: ""; width: 12px; border-top: 2px solid var(--lane) }
figcaption .drifts::before { border-top-style: dashed }

figcaption .short::before {
  width: 10px;
  height: 10px;
  border: 2px solid var(--red);
  border-radius: 50%;
}
