.apiary {
  width: min(50rem, 100vw - 1.5rem);
  max-width: none;
}

.choices {
  display: grid;
  grid-template-columns: repeat(auto-fit, minmax(8.5rem, 1fr));
  margin-top: 8px;
  gap: 10px;
}

.choices button {
  display: flex;
  flex-direction: column;
  align-items: center;
  justify-content: start;
  gap: 4px;
  padding: 12px 10px;
  border: 1px solid var(--edge);
  border-radius: 12px;
  background: var(--night);
  text-align: center;
  white-space: normal;
}

.choices button[aria-pressed="true"] {
  border-color: var(--honey);
  background: #3d2a0f;
}

strong {
  font: 700 1.1rem var(--font-heading);
}

small {
  color: var(--faded);
  line-height: 1.3;
}

svg,
canvas {
  width: auto;
  height: 5rem;
}

.wax-nursery {
  fill: #b98445;
}

.wax-larder {
  fill: var(--honey);
}

.wax-bare {
  fill: #f0dca4;
}

.stars {
  color: var(--honey);
  letter-spacing: 2px;
}

.jars {
  display: grid;
  color: var(--honey);
  font-size: 0.75rem;
}

/* On a phone the dialog scrolls, and its buttons stay in view. */
footer {
  position: sticky;
  bottom: 0;
}
