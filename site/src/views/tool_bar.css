/* On a narrow screen the hive leaves just enough room for this. layout.css has the heights. */

.tool-bar {
  display: flex;
  flex-wrap: wrap;
  align-items: center;
  gap: 8px 16px;
}

.tools {
  display: flex;
  gap: 6px;
}

.tool,
.undo {
  padding-inline: 11px;
  border: 1px solid var(--edge);
  background: var(--panel);
  color: var(--cream);
  line-height: 1.15;
  text-align: start;
}

.tool[aria-pressed="true"] {
  border-color: var(--honey);
  background: #4a3210;
  color: #ffd983;
}

.undo {
  text-align: center;
  white-space: normal;
}

.undo:enabled {
  border-color: var(--faded);
}

small {
  display: block;
  color: var(--faded);
  font-size: 0.75rem;
  font-weight: 400;
}

.cells {
  display: flex;
  gap: 3px;
  margin-bottom: 2px;
}

.cells span {
  --level: #8a6420;
  width: 19px;
  height: 22px;
  background: linear-gradient(to top, var(--level) var(--filled), var(--edge) 0);
  clip-path: polygon(50% 0, 100% 25%, 100% 75%, 50% 100%, 0 75%, 0 25%);
}

.cells .full {
  --level: var(--honey);
}
