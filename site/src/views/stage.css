.stage {
  position: relative;
  grid-area: stage;
  min-height: 0;
  overflow: hidden;
  border-radius: 14px;
  background: #1c1008;
}

canvas {
  position: absolute;
  inset: 0;
  width: 100%;
  height: 100%;
  border-radius: inherit;
  outline-offset: -2px;
  cursor: crosshair;
  touch-action: none;
}

.holding-cage,
.holding-comb {
  cursor: grab;
}

@media (max-width: 52rem) {
  .stage {
    height: clamp(19rem, 100svh - 18.5rem, 130vw);
  }
}
