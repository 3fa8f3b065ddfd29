header {
  display: flex;
  flex-wrap: wrap;
  grid-area: top;
  align-items: center;
  gap: 6px 12px;
}

h1 {
  margin-inline-end: auto;
  font-size: 1.7rem;
  letter-spacing: 0;
}

h1 em {
  color: var(--royal);
  font-weight: 400;
}

.day {
  display: flex;
  align-items: center;
  gap: 8px;
  min-width: 5.6rem;
  font: 700 1.2rem var(--font-heading);
}

.dial {
  width: 18px;
  height: 18px;
  border-radius: 50%;
  background: conic-gradient(var(--honey) var(--turned), var(--edge) 0);
}
