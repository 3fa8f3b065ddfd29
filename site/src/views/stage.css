.stage {
  position: relative;
  overflow: hidden;
  border-radius: 14px;
  background: #1c1008;
}

canvas {
  position: absolute;
  inset: 0;
  width: 100%;
  height: 100%;
  border-radius: inherit;
  outline-offset: -2px;
  cursor: crosshair;
  touch-action: none;
}

.holding-cage,
.holding-comb {
  cursor: grab;
}

/* It keeps to the top, where a finger won't cover it. */
.forecast {
  position: absolute;
  inset: 6px 6px auto;
  pointer-events: none;
}

.forecast p {
  width: fit-content;
  margin-inline: auto;
  padding: 3px 12px;
  border: 1px solid var(--honey);
  border-radius: 14px;
  background: var(--night);
  font-size: 0.9rem;
  font-variant-numeric: tabular-nums;
  text-align: center;
}
