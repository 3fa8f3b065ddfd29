@import "stet/look";

@palette { color: #f2b134; gray: warm }

:root {
  color-scheme: dark;
  --font-heading: "Iowan Old Style", "Palatino Linotype", Palatino, Georgia, "Liberation Serif", serif;
  --radius: 10px;
  --night: #170f09;
  --panel: #241810;
  --edge: #3f2d1c;
  --cream: #f7ead0;
  --faded: #c0ab8b;
  --honey: #f2b134;
  --royal: #b68cff;
  --anise: #7fdcc0;
  --alarm: #ff7a5c;
}

body {
  background: var(--night);
}

main.dark {
  display: grid;
  grid-template:
    "top top" auto
    "stage side" minmax(0, 1fr)
    "tools side" auto / minmax(0, 1fr) 21rem;
  gap: 10px 14px;
  height: 100dvh;
  min-height: 32rem;
  padding: 10px 16px 14px;
  background: var(--night);
  color: var(--cream);
}

.toasts {
  --toasts-inset: auto auto 5.5rem 1.75rem;
}
