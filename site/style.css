@import "stet/look";
@import "./layout.css";

@palette { color: #f2b134; gray: warm }

:root {
  color-scheme: dark;
  --font-heading: "Iowan Old Style", "Palatino Linotype", Palatino, Georgia, "Liberation Serif", serif;
  --radius: 10px;
  --night: #170f09;
  --panel: #241810;
  --edge: #3f2d1c;
  --cream: #f7ead0;
  --faded: #c0ab8b;
  --honey: #f2b134;
  --royal: #b68cff;
  --anise: #7fdcc0;
  --alarm: #ff7a5c;
}

button {
  --secondary: var(--edge);
}

html,
body {
  background: var(--night);
}

h1,
h2,
h3,
p {
  margin: 0;
}

h2,
h3 {
  font-family: var(--font-heading);
}

main.dark {
  background: var(--night);
  color: var(--cream);
}

.panel {
  display: grid;
  gap: 9px;
  padding: 12px 14px;
  border: 1px solid var(--edge);
  border-radius: 14px;
  background: var(--panel);
}

.panel > header {
  display: flex;
  align-items: baseline;
  justify-content: space-between;
  gap: 8px;
}

.panel h2 {
  font-size: 1.2rem;
  letter-spacing: 0;
}

.panel small {
  color: var(--faded);
  font-size: 0.8rem;
}

.bar {
  display: flex;
  height: 8px;
  overflow: hidden;
  border-radius: 4px;
  background: var(--edge);
}

.bar > span {
  background: var(--fill, var(--honey));
}

.bar.low {
  --fill: var(--alarm);
}

.legend {
  display: flex;
  gap: 12px;
}

.legend span::before {
  content: "";
  display: inline-block;
  width: 8px;
  height: 8px;
  margin-inline-end: 5px;
  border-radius: 50%;
  background: var(--fill);
}

.portrait {
  max-width: 100%;
  border-radius: 50%;
  background: radial-gradient(#fbecc0, #e2bd72);
}

dialog {
  border: 1px solid var(--edge);
  background: var(--panel);
  color: var(--cream);
}

dialog h2 {
  font-size: 1.45rem;
  letter-spacing: 0;
}
