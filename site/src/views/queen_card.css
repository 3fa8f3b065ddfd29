.won {
  color: var(--honey);
}

.missed {
  color: var(--alarm);
}
