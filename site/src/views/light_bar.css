.bar {
  position: absolute;
  inset: -12px 0 auto;
  height: 24px;
  border-radius: 4px;
  cursor: ew-resize;
  touch-action: pan-y;
}

.bar:hover { background: color-mix(in srgb, var(--foreground) 7%, transparent) }
i { position: absolute; top: 7px; height: 10px; pointer-events: none; print-color-adjust: exact }
.lit-green { background: var(--green) }
.lit-amber { background: var(--amber) }

/* Red is thinner than green, so that color isn't the only way to tell them apart. */
.lit-red { top: 10px; height: 4px; background: var(--red) }
