/* The height is fixed, so that a longer note doesn't push a button from under the pointer. */
.advice {
  flex: none;
  min-height: 7.9rem;
  padding: 11px 14px;
  border-radius: 14px;
  background: linear-gradient(160deg, #fbf0d4, #efd9a6);
  color: #33200e;
}

h2 {
  margin-bottom: 3px;
  font-size: 1.2rem;
  font-style: italic;
  letter-spacing: 0;
}

p {
  font-size: 0.875rem;
  line-height: 1.35;
}

@media (max-width: 52rem) {
  .advice {
    grid-area: advice;
    min-height: 5.8rem;
    padding: 7px 12px;
  }

  h2 {
    margin: 0;
    font-size: 1.05rem;
  }

  p {
    font-size: 0.82rem;
  }
}
