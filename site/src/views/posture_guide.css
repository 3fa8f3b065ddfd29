.postures {
  display: flex;
  gap: 6px;
  margin: 0 0 0 auto;
  padding: 0;
  list-style: none;
}

li {
  display: grid;
  justify-items: center;
  width: 3.4rem;
  margin: 0;
  color: var(--alarm);
  font-size: 0.75rem;
  line-height: 1.3;
  text-transform: capitalize;
}

canvas {
  width: 3rem;
}

.accepting {
  color: var(--royal);
}
