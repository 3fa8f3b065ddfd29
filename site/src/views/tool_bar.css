.tool-bar {
  display: flex;
  flex-wrap: wrap;
  grid-area: tools;
  align-items: center;
  gap: 8px 16px;
}

.tools {
  display: flex;
  gap: 6px;
}

.tool,
.undo {
  height: 3.1rem;
  padding-inline: 11px;
  border: 1px solid var(--edge);
  background: var(--panel);
  color: var(--cream);
  line-height: 1.15;
  text-align: start;
}

.tool[aria-pressed="true"] {
  border-color: var(--honey);
  background: #4a3210;
  color: #ffd983;
}

/* Its two words are stacked, or the bar would take a second row from the hive on a laptop. */
.undo {
  width: min-content;
  text-align: center;
  white-space: normal;
}

.undo:enabled {
  border-color: var(--faded);
}

small {
  display: block;
  color: var(--faded);
  font-size: 0.75rem;
  font-weight: 400;
}

.cells {
  display: flex;
  gap: 3px;
  margin-bottom: 2px;
}

.cells span {
  --level: #8a6420;
  width: 19px;
  height: 22px;
  background: linear-gradient(to top, var(--level) var(--filled), var(--edge) 0);
  clip-path: polygon(50% 0, 100% 25%, 100% 75%, 50% 100%, 0 75%, 0 25%);
}

.cells .full {
  --level: var(--honey);
}

@media (max-width: 52rem) {
  /* The postures are taller than "Undo harvest", and mustn't push it down. */
  .tool-bar {
    align-items: start;
  }

  .tools {
    width: 100%;
  }

  .tool {
    flex: 1;
    gap: 4px;
    padding-inline: 4px;
  }

  .undo {
    width: auto;
    height: 2.75rem;
  }
}

/* Five tools leave no room for their icons. */
@media (max-width: 30rem) {
  .tool {
    text-align: center;
  }

  .tool :global(svg) {
    display: none;
  }
}
