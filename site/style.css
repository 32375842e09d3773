@import "stet/look";

@palette { color: #f6c453; gray: cool }

:root {
  --night: #11152a;
  --panel: #181d38;
  --rule: #ffffff1c;
  --opening: #ffc94d;
  --closing: #5cc8ff;
  --taut: #ff9cbe;
  --caption-ground: #1c2347eb;
  --tape: #3d7bff;
  --font-heading: "Iowan Old Style", "Palatino Linotype", Palatino, Georgia, serif;
  background: var(--night);
}

body { background: var(--night) }

main {
  display: grid;
  grid-template-rows: auto minmax(0, 1fr);
  height: 100dvh;
  min-height: 38rem;
  background: var(--night);
}

main > header {
  display: flex;
  flex-wrap: wrap;
  align-items: center;
  justify-content: space-between;
  gap: 0.25rem 2rem;
  padding: 0.6rem 1.25rem;
}

h1 {
  margin: 0;
  color: #fbf1dc;
  font-size: 1.6rem;
  font-weight: 500;
}

[role="tablist"] { border: 0; box-shadow: none }

[role="tabpanel"] {
  display: grid;
  grid-template: minmax(0, 1fr) / minmax(0, 1fr) clamp(23rem, 34vw, 38rem);
  gap: 0.75rem;
  margin: 0;
  padding: 0 0.75rem 0.75rem;
}

.stage {
  display: grid;
  grid-template-rows: minmax(0, 1fr) auto;
}

.scene {
  position: relative;
  border-radius: 14px 14px 0 0;
  background: radial-gradient(ellipse 75% 75% at 50% 62%, #4a5a92, #2a3461 58%, #1c2347);
}

select, .crease button:not(.ghost, .taped) { border-color: #8b93c466; background-color: #262d54 }
.crease button:not(.ghost, .taped):enabled:hover { background-color: #333c6e }

canvas {
  position: absolute;
  inset: 0;
  width: 100%;
  height: 100%;
}

#model { cursor: grab; touch-action: none }
#model:focus-visible { outline-offset: -3px; border-radius: 14px 14px 0 0 }
#model:active { cursor: grabbing }

#keys { position: absolute; inset: auto 1.1rem 0.9rem; width: fit-content; margin: 0; pointer-events: none }
#model:not(:focus-visible) + #keys { display: none }

/* It lies over the canvas, so that a longer sentence can't resize the picture during a drag. */
.caption {
  position: absolute;
  z-index: 1;
  inset: 0 0 auto;
  display: flex;
  align-items: start;
  justify-content: space-between;
  gap: 1.5rem;
  padding: 0.9rem 1.1rem 0;
  pointer-events: none;
}

/* The figure can rise behind these words, so they have a ground of their own. */
.caption > *, #keys {
  border-radius: 2px;
  background: var(--caption-ground);
  box-shadow: 0 0 0 0.45rem var(--caption-ground);
}

.caption p { margin: 0 }
.caption [role="status"] { color: #fbf1dc; font: 1.3rem / 1.3 var(--font-heading) }
#tips, #keys, .gauge p { color: #b9c0e4; font-size: 0.82rem }

.gauge { flex: none; width: 6rem; padding-top: 0.2rem }
.gauge p { display: flex; justify-content: space-between }
.track { height: 5px; margin-top: 0.3rem; border-radius: 3px; background: var(--rule) }
.track div { height: 100%; border-radius: 3px; background: #b9c0e4 }

.caption.taut [role="status"] { color: var(--taut) }
.caption.taut .track div { background: var(--taut) }

.toolbar {
  display: flex;
  flex-wrap: wrap;
  align-items: center;
  gap: 0.5rem 0.85rem;
  padding: 0.6rem 0.9rem;
  border-radius: 0 0 14px 14px;
  background: var(--panel);
}

.toolbar label { display: flex; align-items: center; gap: 0.45rem; font-weight: 400 }
.toolbar .primary { min-width: 8.6rem }
.toolbar select { width: 8.6rem }
.toolbar .end { margin-inline-start: auto }

.desk {
  display: flex;
  flex-direction: column;
  overflow-y: auto;
  border-radius: 14px;
  background: var(--panel);
}

.desk > section { padding: 0.7rem 1rem }
.desk > section + section { border-top: 1px solid var(--rule) }

h2 {
  margin: 0 0 0.3rem;
  color: var(--muted-foreground);
  font: 600 0.72rem var(--font-sans);
  letter-spacing: 0.08em;
  text-transform: uppercase;
}

.flat {
  display: grid;
  flex: 1;
  grid-template: auto minmax(14rem, 1fr) / minmax(0, 1fr) auto;
}

.flat header { grid-column: 1 / -1 }

.desk header {
  display: flex;
  align-items: baseline;
  justify-content: space-between;
  gap: 0.75rem;
}

.desk header p { margin: 0; font-size: 0.82rem; white-space: nowrap }

.sheet { position: relative }
#sheet { cursor: pointer }

.legend {
  display: flex;
  flex-direction: column;
  justify-content: center;
  gap: 0.2rem 0.6rem;
  margin: 0;
  padding: 0;
  color: var(--muted-foreground);
  font-size: 0.72rem;
  list-style: none;
}

.legend li { margin: 0; padding: 0 }

.legend li::before {
  content: "";
  display: inline-block;
  width: 0.8rem;
  margin-right: 0.3rem;
  border-top: 1.5px solid #dfe3ff99;
  vertical-align: middle;
}

.legend .valley::before { border-top-style: dashed }
.legend :is(.opening, .closing)::before { border-top: 3px solid var(--glow) }

.legend .stiffened::before {
  height: 0.6rem;
  border: 0;
  background: repeating-linear-gradient(90deg, #fff 0 1.5px, transparent 0 5px);
}

.legend .pressed::before {
  width: 0.5rem;
  height: 0.5rem;
  margin-inline: 0.15rem 0.45rem;
  border: 0;
  border-radius: 50%;
  background: #fff;
}

.legend .tape::before { border-top: 0.45rem solid var(--tape) }

.opening { --glow: var(--opening) }
.closing { --glow: var(--closing) }

/* It keeps one height whether or not anything is working, so that the pattern doesn't jump. */
.working > :is(p, ol) { height: 4.5rem; margin: 0; padding: 0 }

.working li {
  display: grid;
  grid-template-columns: 10rem 1fr 5.6rem;
  align-items: center;
  gap: 0.5rem;
  height: 1.5rem;
  margin: 0;
  white-space: nowrap;
}

.working .bar { height: 5px; border-radius: 3px; background: var(--glow) }
.working .number { text-align: end }

.crease { display: grid; grid-template-columns: minmax(0, 1fr); gap: 0.5rem }
.crease select { width: 12rem; min-width: 0 }

.crease fieldset {
  display: grid;
  grid-template-columns: auto minmax(0, 1fr) 2.4rem;
  align-items: center;
  gap: 0.3rem 0.75rem;
  margin: 0;
  padding: 0;
  border: 0;
}

.crease fieldset:disabled :is(label, span) { opacity: 0.5 }
.crease label { font-weight: 400 }
.crease .number { text-align: end }

/* At 1280 by 800 these have to share one line, or the pattern would shrink. */
.crease .row { --gap: 0.35rem }
.crease .row > button { padding-inline: 0.45rem }
.crease .row > :first-child { min-width: 6.1rem }
.crease .switch { display: flex; align-items: center; gap: 0.35rem; font-size: 0.82rem }
.crease .switch input { margin: 0 }
.crease .switch:has(:disabled) { color: var(--muted-foreground) }
.crease .taped { border-color: transparent; background: #2f66e0; color: #fff }

@media (min-width: 80rem) {
  .crease .row { flex-wrap: nowrap; white-space: nowrap }
}

.desk > .changes { padding-block: 0.4rem }
.changes header { align-items: center; gap: 0.15rem; margin-inline-end: -0.5rem }
.changes h2 { margin: 0 auto 0 0 }

/* This keeps one height too. Half of a row shows that there are more. */
.changes > :is(p, ul) { height: 5.25rem; margin: 0; padding: 0 }
.changes > ul { margin-inline: -0.4rem; overflow-y: auto; list-style: none }
.changes li { margin: 0; padding: 0 }

.changes li button {
  display: block;
  width: 100%;
  min-height: 1.5rem;
  padding: 0 0.4rem;
  border-radius: 5px;
  outline-offset: -2px;
  text-align: start;
  white-space: normal;
}

.changes li button:is(:hover, [aria-current]) { background: #262d54 }

.toast, .uncopied { border-color: #8b93c466; background: #262d54 }
.uncopied textarea { height: 7rem; field-sizing: fixed; word-break: break-all }

@media (max-width: 56rem) {
  main { display: block; height: auto }
  main > header { padding: 0.6rem 0.9rem 0.4rem }
  h1 { font-size: 1.4rem }
  [role="tabpanel"] { display: block; padding: 0 0.5rem 0.5rem }
  .stage { display: contents }
  .scene { height: max(17rem, 46svh) }
  #model { top: 2.25rem; height: calc(100% - 2.25rem) }
  .toolbar { gap: 0.5rem }
  .toolbar label:has(select) { flex: 1 0 40%; order: 1 }
  .toolbar select { flex: 1; width: 5rem }
  .toolbar button { padding-inline: 0.5rem }
  .toolbar .primary { min-width: 7.6rem }
  .toolbar .end svg { display: none }
  .desk { margin-top: 0.5rem }
  .caption { gap: 1rem; padding: 0.7rem 0.9rem 0 }
  .caption [role="status"] { font-size: 1.05rem }
  #tips { font-size: 0.72rem; line-height: 1.3 }
  .gauge { width: 5.2rem }
  .flat { grid-template: auto min(78vw, 22rem) auto / minmax(0, 1fr) }
  .legend { flex-flow: row wrap; row-gap: 0 }
  .crease .switch { min-height: 2rem }
  .changes > :is(p, ul) { height: 7.9rem }
  .changes li button { padding-block: 0.5rem }
}

/* On a phone, the figure stays in view while its creases are worked on below it. */
@media (max-width: 56rem) and (min-height: 36rem) {
  .scene { position: sticky; z-index: 1; top: 0 }
  :root { scroll-padding-top: 48svh }
}
