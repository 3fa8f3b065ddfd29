.help {
  width: min(36rem, 100vw - 1.5rem);
  max-width: none;
}

h2 {
  outline: none;
}

p {
  margin-top: 10px;
  color: var(--cream);
}

b {
  color: var(--honey);
}

.keys {
  display: block;
  margin-block: 14px 8px;
  columns: 2;
  column-gap: 2rem;
}

small {
  color: var(--faded);
}
