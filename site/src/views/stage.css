.stage {
  position: relative;
  grid-area: stage;
  min-height: 0;
  overflow: hidden;
  border-radius: 14px;
  background: #1c1008;
}

canvas {
  position: absolute;
  inset: 0;
  width: 100%;
  height: 100%;
  border-radius: inherit;
  outline-offset: -2px;
  cursor: crosshair;
  touch-action: none;
}

.holding-cage,
.holding-comb {
  cursor: grab;
}

/* It keeps to the top, where a finger won't cover it. */
.forecast {
  position: absolute;
  inset: 6px 6px auto;
  pointer-events: none;
}

.forecast p {
  width: fit-content;
  margin-inline: auto;
  padding: 3px 12px;
  border: 1px solid var(--honey);
  border-radius: 14px;
  background: var(--night);
  font-size: 0.9rem;
  font-variant-numeric: tabular-nums;
  text-align: center;
}

@media (max-width: 52rem) {
  /* It leaves room on the screen for the tools, and for "Undo harvest" below them. Only a short
     screen sets a least height, since that has the button beside the hive. */
  .stage {
    height: clamp(var(--least-height, 0px), 100svh - 19rem, 130vw);
  }

  .forecast p {
    padding-inline: 8px;
    font-size: 0.8rem;
  }
}
