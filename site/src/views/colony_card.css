.colony {
  flex: 1 0 auto;
  grid-template-rows: auto auto 1fr auto;
}

.traits {
  display: grid;
  grid-template-columns: repeat(3, 1fr);
  gap: 10px;
}

svg {
  width: 100%;
  height: 100%;
  min-height: 3rem;
  border-radius: 6px;
  background: var(--night);
}

polygon {
  fill: var(--fill);
}

line {
  stroke: var(--royal);
  stroke-dasharray: 3 3;
  vector-effect: non-scaling-stroke;
}

.elders {
  --fill: #96632c;
}

.daughters {
  --fill: var(--daughters);
}
