/* On a narrow screen the hive leaves just enough room for this. layout.css has the heights. */

.top-bar {
  display: flex;
  flex-wrap: wrap;
  align-items: center;
  gap: 6px 12px;
}

h1 {
  margin-inline-end: auto;
  font-size: 1.7rem;
  letter-spacing: 0;
}

h1 em {
  color: var(--royal);
  font-weight: 400;
}

.day {
  display: flex;
  align-items: center;
  gap: 8px;
  min-width: 5.6rem;
  font: 700 1.2rem var(--font-heading);
}

.summer {
  display: grid;
  justify-items: end;
  line-height: 1.1;
  white-space: nowrap;
}

.jar {
  display: flex;
  align-items: center;
  gap: 4px;
  color: var(--honey);
  font: 700 1rem/1.1 var(--font-heading);
}

.days-left {
  color: var(--faded);
  font-size: 0.75rem;
}

.dial {
  width: 18px;
  height: 18px;
  border-radius: 50%;
  background: conic-gradient(var(--honey) var(--turned), var(--edge) 0);
}

.segmented {
  background: var(--edge);
}

.segmented button {
  color: var(--cream);
}

.segmented [aria-pressed="true"] {
  background: var(--honey);
  color: var(--night);
}
