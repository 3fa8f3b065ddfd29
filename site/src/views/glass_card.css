.subject {
  display: grid;
  grid-template-columns: 5.6rem 1fr;
  align-items: center;
  gap: 10px;
  line-height: 1.3;
}

.subject small {
  display: block;
}

.verdict {
  color: var(--alarm);
  font-size: 0.85rem;
}

.verdict.accepting {
  color: var(--royal);
}

.scents {
  display: grid;
  grid-template-columns: 5.6rem 1fr;
  align-items: center;
  gap: 0 10px;
}

.legend {
  grid-column: 1 / -1;
  justify-content: end;
}

.hive {
  --fill: #b07f42;
}

.anise {
  --fill: var(--anise);
}

.royal {
  --fill: var(--royal);
}
