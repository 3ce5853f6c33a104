@import "stet/look";
@palette { color: #e0b072; gray: warm }

:root {
  --font-size: 14px;
  --font-heading: "Iowan Old Style", "Palatino Linotype", Palatino, Georgia, serif;
}

body { margin: 0; }

main {
  display: grid;
  grid-template-columns: minmax(0, 1fr) 23rem;
  height: 100dvh;
}

/* The board, with its toolbar and its hint */

.bench { display: grid; grid-template-rows: auto minmax(0, 1fr) auto; min-height: 0; }
.toolbar { display: flex; flex-wrap: wrap; align-items: center; gap: 0.5rem 0.75rem; padding: 0.5rem 0.75rem; }
.toolbar .end { margin-inline-start: auto; }
.toolbar .tools [aria-pressed="true"] { color: var(--primary-foreground); background: var(--primary); }
.hint { margin: 0; padding: 0.45rem 0.75rem; color: var(--muted-foreground); }

.slab { position: relative; overflow: hidden; background: #96765a; }
.slab canvas { position: absolute; inset: 0; width: 100%; height: 100%; touch-action: none; cursor: crosshair; }
.no-gpu { position: absolute; inset: 0; display: grid; place-content: center; margin: 0; background: var(--muted); }

.brush-ring {
  position: absolute;
  aspect-ratio: 1;
  translate: -50% -50%;
  border: 1.5px solid #fffc;
  border-radius: 50%;
  box-shadow: 0 0 0 1px #0006;
  pointer-events: none;
}

/* The panel */

.panel { display: flex; flex-direction: column; gap: 1rem; padding: 1rem 1.15rem; overflow-y: auto; }
.panel h1 { font-size: 1.5rem; }

/* On a narrow screen, the panel goes under the board. */

@media (max-width: 760px) {
  main { display: block; height: auto; }
  .slab { aspect-ratio: 4 / 3; }
  .toolbar .tools { display: flex; width: 100%; }
  .toolbar .tools button { flex: 1; flex-direction: column; gap: 0.15rem; height: auto; padding: 0.35rem 0; font-size: 0.75rem; }
}
