@import "stet/look";

@palette { color: #f6c453; gray: cool }

:root {
  --night: #11152a;
  --panel: #181d38;
  --rule: #ffffff1c;
  --font-heading: "Iowan Old Style", "Palatino Linotype", Palatino, Georgia, serif;
  background: var(--night);
}

body { background: var(--night) }

main {
  display: grid;
  grid-template-rows: auto minmax(0, 1fr);
  height: 100dvh;
  min-height: 38rem;
  background: var(--night);
}

main > header {
  display: flex;
  flex-wrap: wrap;
  align-items: center;
  justify-content: space-between;
  gap: 0.25rem 2rem;
  padding: 0.6rem 1.25rem;
}

h1 {
  margin: 0;
  color: #fbf1dc;
  font-size: 1.6rem;
  font-weight: 500;
}

[role="tablist"] { border: 0; box-shadow: none }

[role="tabpanel"] {
  display: grid;
  grid-template: minmax(0, 1fr) / minmax(0, 1fr);
  gap: 0.75rem;
  margin: 0;
  padding: 0 0.75rem 0.75rem;
}

.stage {
  position: relative;
  overflow: hidden;
  border-radius: 14px;
  background: radial-gradient(ellipse 75% 70% at 50% 58%, #46558a, #2a3461 55%, #1a2043);
}

canvas {
  position: absolute;
  inset: 0;
  width: 100%;
  height: 100%;
}

#model { cursor: grab; touch-action: none }
#model:active { cursor: grabbing }
