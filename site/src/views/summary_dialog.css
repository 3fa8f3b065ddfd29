.summary {
  text-align: center;
}

dl {
  display: flex;
  justify-content: center;
  gap: 8px 28px;
  margin: 18px 0 12px;
}

dt,
small {
  color: var(--faded);
}

dd {
  margin: 0;
  color: var(--honey);
  font: 700 2rem var(--font-heading);
}

footer {
  justify-content: center;
}
