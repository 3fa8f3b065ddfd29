.colony {
  flex: 1 0 auto;
  grid-template-rows: auto auto 1fr auto;
}

.traits {
  display: grid;
  grid-template-columns: repeat(3, 1fr);
  gap: 10px;
}

figure {
  position: relative;
  min-height: 4.5rem;
  margin: 0;
}

figcaption {
  position: absolute;
  top: 0;
  right: 0;
  margin: 0;
  padding-inline: 6px;
  border-radius: 0 6px;
  background: var(--night);
}

svg {
  position: absolute;
  width: 100%;
  height: 100%;
  border-radius: 6px;
  background: var(--night);
}

polygon {
  fill: var(--fill);
}

line {
  vector-effect: non-scaling-stroke;
}

.dawn {
  stroke: var(--panel);
}

.release {
  stroke: var(--royal);
  stroke-dasharray: 3 3;
}

.elders {
  --fill: #96632c;
}

.daughters {
  --fill: var(--daughters);
}
