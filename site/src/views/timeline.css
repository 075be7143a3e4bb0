.timeline {
  position: relative;
  height: 6.25rem;
  margin-top: 1.9rem;
  border-bottom: 1px solid var(--input);
  background: linear-gradient(to right, var(--border) 1px, transparent 1px) 0 0 / calc(100% / 17);
  cursor: crosshair;
  touch-action: pan-y;
  user-select: none;
}

.brush {
  position: absolute;
  inset-block: 0;
  border-inline: 2px solid var(--brush);
  background: color-mix(in srgb, var(--brush) 14%, transparent);
  cursor: grab;
}

.brush::before,
.brush::after {
  content: "";
  position: absolute;
  top: calc(50% - 16px);
  width: 10px;
  height: 32px;
  border: 2px solid var(--brush);
  border-radius: 5px;
  background: var(--card);
  box-sizing: border-box;
  cursor: ew-resize;
}

.brush::before { left: -6px }
.brush::after { right: -6px }

/* A label that's wider than its visit hangs over towards the middle of the day, so it never leaves it. */
.label {
  position: absolute;
  bottom: 100%;
  left: calc(var(--along) * (100% + 4px) - 2px);
  min-width: calc(100% + 4px);
  padding: 0.15rem 0.45rem;
  translate: calc(var(--along) * -100%);
  border-radius: 6px 6px 0 0;
  background: var(--brush);
  color: var(--card);
  font-size: 0.82rem;
  font-weight: 600;
  text-align: center;
  white-space: nowrap;
}

.hours-axis {
  position: relative;
  height: 1.4rem;
  color: var(--muted-foreground);
  font-size: 0.75rem;
}

.hours-axis span { position: absolute; top: 0.25rem; translate: -50% }

@media (width < 40rem) {
  .hours-axis span:nth-child(even) { display: none }
  .label { padding-inline: 0.2rem; font-size: 0.72rem }
}
