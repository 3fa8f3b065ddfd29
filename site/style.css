@import "stet/look";

@palette { color: #f2b134; gray: warm }

:root {
  color-scheme: dark;
  --font-heading: "Iowan Old Style", "Palatino Linotype", Palatino, Georgia, "Liberation Serif", serif;
  --radius: 10px;
  --night: #170f09;
  --panel: #241810;
  --edge: #3f2d1c;
  --cream: #f7ead0;
  --faded: #c0ab8b;
  --honey: #f2b134;
  --royal: #b68cff;
  --anise: #7fdcc0;
  --alarm: #ff7a5c;
}

button {
  --secondary: var(--edge);
}

html,
body {
  background: var(--night);
}

h1,
h2,
h3,
p {
  margin: 0;
}

h2,
h3 {
  font-family: var(--font-heading);
}

main.dark {
  display: grid;
  grid-template:
    "top top" auto
    "stage side" minmax(0, 1fr)
    "tools side" auto / minmax(0, 1fr) 21rem;
  gap: 10px 14px;
  height: 100dvh;
  min-height: 32rem;
  padding: 10px 16px 14px;
  background: var(--night);
  color: var(--cream);
}

.toasts {
  --toasts-inset: auto auto 5.5rem 1.75rem;
}

aside {
  display: flex;
  flex-direction: column;
  grid-area: side;
  gap: 10px;
  min-height: 0;
  overflow-y: auto;
}

.panel {
  display: grid;
  gap: 9px;
  padding: 12px 14px;
  border: 1px solid var(--edge);
  border-radius: 14px;
  background: var(--panel);
}

.panel > header {
  display: flex;
  align-items: baseline;
  justify-content: space-between;
  gap: 8px;
}

.panel h2 {
  font-size: 1.2rem;
  letter-spacing: 0;
}

.panel small {
  color: var(--faded);
  font-size: 0.8rem;
}

.bar {
  display: flex;
  height: 8px;
  overflow: hidden;
  border-radius: 4px;
  background: var(--edge);
}

.bar > span {
  background: var(--fill, var(--honey));
}

.bar.low {
  --fill: var(--alarm);
}

.legend {
  display: flex;
  gap: 12px;
}

.legend span::before {
  content: "";
  display: inline-block;
  width: 8px;
  height: 8px;
  margin-inline-end: 5px;
  border-radius: 50%;
  background: var(--fill);
}

.portrait {
  max-width: 100%;
  border-radius: 50%;
  background: radial-gradient(#fbecc0, #e2bd72);
}

dialog {
  border: 1px solid var(--edge);
  background: var(--panel);
  color: var(--cream);
}

dialog h2 {
  font-size: 1.45rem;
  letter-spacing: 0;
}

/* On a phone the advice comes first, and then the hive, which lies on its side. */
@media (max-width: 52rem) {
  main.dark {
    grid-template: "top" "advice" "stage" "tools" / minmax(0, 1fr);
    gap: 8px;
    height: auto;
    padding: 8px;
  }

  aside {
    display: contents;
  }

  .toasts {
    --toasts-inset: 0.5rem 0.5rem auto 0.5rem;
  }
}

/* A short screen has a strip beside the hive. A swipe there scrolls the page, even when the hive is
   as high as the screen, and "Undo harvest" slides along it, so that it's in view and covers nothing.
   There's a strip on the right too, if the hive doesn't need the room. */
@media (max-height: 31rem), (max-width: 52rem) and (max-height: 38rem) and (min-aspect-ratio: 3/4) {
  main.dark {
    --strip: 3.5rem;
    position: relative;
  }

  main.dark .stage {
    --least-height: min(19rem, 64vw);
    margin-inline: var(--strip) clamp(0px, 100% - 26rem - var(--strip), var(--strip));
  }

  main.dark .berth {
    position: absolute;
    grid-area: stage;
    inset: 0 auto 0 0;
    width: calc(var(--strip) - 4px);
  }

  main.dark .undo {
    position: sticky;
    top: 8px;
    width: 100%;
    padding-inline: 0;
    font-size: 0.8rem;
  }
}
