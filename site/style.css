@import "stet/look";
@palette { color: #e0b072; gray: warm }

:root {
  --font-size: 14px;
  --font-heading: "Iowan Old Style", "Palatino Linotype", Palatino, Georgia, serif;
}

body { margin: 0; }

main {
  display: grid;
  grid-template-columns: minmax(0, 1fr) 23rem;
  height: 100dvh;
}

/* The board, with its toolbar and its hint */

.bench { display: grid; grid-template-rows: auto minmax(0, 1fr) auto; min-height: 0; }
.toolbar { display: flex; flex-wrap: wrap; align-items: center; gap: 0.5rem 0.75rem; padding: 0.5rem 0.75rem; }
.toolbar .end { margin-inline-start: auto; }
.toolbar .tools [aria-pressed="true"] { color: var(--primary-foreground); background: var(--primary); }
.lessons { display: flex; }
@media (max-width: 1270px) { .lessons span { display: none; } }
.bench > footer { display: flex; flex-wrap: wrap; align-items: center; gap: 0 0.75rem; padding: 0.2rem 0.75rem; }
.hint { flex: 1 1 18rem; margin: 0; color: var(--muted-foreground); }

.slab { position: relative; isolation: isolate; container-type: size; overflow: clip; background: #96765a; }
.slab canvas { position: absolute; inset: 0; width: 100%; height: 100%; touch-action: none; cursor: crosshair; }
.slab canvas:focus-visible { outline-offset: -3px; }
.no-gpu { position: absolute; z-index: 4; inset: 0; display: grid; place-content: center; margin: 0; background: var(--muted); }

.brush-ring {
  position: absolute;
  z-index: 4;
  aspect-ratio: 1;
  translate: -50% -50%;
  border: 1.5px solid #fffc;
  border-radius: 50%;
  box-shadow: 0 0 0 1px #0006;
  pointer-events: none;
}

.tag {
  position: absolute;
  z-index: 2;
  display: block;
  width: max-content;
  min-height: 0;
  padding: 0;
  border: 0;
  translate: -50% -50%;
  border-radius: 1rem;
  color: #f3e9d8;
  background: #1b1611e0;
  font-size: clamp(0.65rem, 1.8cqmin, 1.1rem);
  line-height: 1.45;
  white-space: pre;
  touch-action: none;
  user-select: none;
}
.tag b { color: var(--primary); }
.tag .words { display: block; width: max-content; padding: 0.1rem 0.55rem; }
.tag .words b { margin-inline-end: 0.15rem; }
.tag.letter { z-index: 1; width: 1lh; text-align: center; }
.tag.letter .words { position: absolute; visibility: hidden; }
.tag[aria-pressed="true"] { z-index: 3; box-shadow: 0 0 0 2px #fff3dc; }
.stem { position: absolute; width: 2px; translate: -50%; background: var(--primary); box-shadow: 0 0 0 1px #1b1611; pointer-events: none; }

.error-too_large { color: #ff9c7a; }
.error-too_small { color: #8fc8ff; }
.error-fair { color: #b9e6a3; }

/* These are the colors in family.stet. */
.family-clover { --family: #8ee84a; }
.family-iris { --family: #b07cff; }
.family-marigold { --family: #ffc22e; }
.family-flax { --family: #4fa4ff; }
.family-poppy { --family: #ff6a3c; }
.family-mint { --family: #2fe6c2; }
.family-foxglove { --family: #ff5fb0; }

/* The panel */

.panel { display: flex; flex-direction: column; gap: 0.45rem; padding: 0.5rem 1.15rem; overflow-y: auto; }
.panel h1 { font-size: 1.5rem; }

.panel p, .panel h1, .panel h2, .panel h3, .panel dl { margin: 0; }
.panel h3 { font: 600 0.95rem var(--font-sans); }
.panel h3 small { color: var(--muted-foreground); font-weight: 400; }

.opening { display: flex; flex: none; flex-direction: column; }
.scene { flex: none; grid-template-columns: auto minmax(0, 1fr); align-items: center; gap: 0.25rem 0.7rem; margin-top: 0.4rem; }
.scene select { grid-column: 2; text-overflow: ellipsis; }
.scene small { grid-column: 1 / -1; max-height: 5lh; overflow: hidden auto; overflow-wrap: anywhere; line-height: 1.25; white-space: pre-wrap; }

/* In a low window, a question of over two lines takes the introduction's place, and not the card's. */
@media (min-width: 761px) and (max-height: 780px) {
  .opening { max-height: 10.3rem; }
  .intro { container-type: size; height: 3lh; min-height: 0; }
  @container (height < 2.9lh) { .intro p { display: none; } }
}

/* At 1280 by 720 the wordiest card has to end inside the window, so there's little height to spare. */
.room { display: grid; gap: 0.35rem; padding-top: 0.45rem; border-top: 1px solid var(--border); }
.doing, .verdict { min-height: 2lh; }
.late { color: var(--primary); }
.areas { display: grid; grid-template-columns: 1fr 1fr; }
.areas dt { color: var(--muted-foreground); font-size: 0.85rem; }
.areas dd { margin: 0; font-size: 1.4rem; font-weight: 600; font-variant-numeric: tabular-nums; }

.awaited {
  display: grid;
  place-content: center;
  min-height: 11.1rem;
  padding: 0 2rem;
  border: 1px dashed var(--border);
  border-radius: var(--radius);
  color: var(--muted-foreground);
  text-align: center;
}

.chart { width: 100%; overflow: visible; font-size: 13.5px; }
.chart .believers { fill: var(--family); }
.chart .doubters { fill: #77706a; }
.chart .axis { stroke: #77706a; }
.chart .tick, .chart .range { fill: var(--muted-foreground); text-anchor: middle; }
.chart .beyond { text-anchor: middle; }
.chart .box { fill: none; stroke: #77706a; stroke-dasharray: 2 3; }
.chart .left { text-anchor: end; }
.chart .truth { color: white; }
.chart .need { color: var(--family); stroke-dasharray: 3 2; }
.chart g line { stroke: currentColor; }
.chart g text { fill: currentColor; }

.panel header { display: flex; align-items: center; justify-content: space-between; margin: 0; }

/* The sum's parts have the colors of her two walks and her crossings on the board. */
.scout { min-height: 5.6rem; padding: 0.25rem 0.3rem 0.4rem 0.7rem; border-radius: var(--radius); background: var(--muted); }
.sum { display: flex; align-items: center; gap: 0.7rem; font-variant-numeric: tabular-nums; }
.fraction { display: grid; flex: none; width: 11.6rem; text-align: center; white-space: nowrap; }
.fraction > :first-child { margin-bottom: 0.15rem; padding-bottom: 0.2rem; border-bottom: 1px solid; }
.sum .first { color: white; text-decoration: underline 2px; text-underline-offset: 0.2em; }
.sum .second { color: #ffce3f; text-decoration: underline dashed 2px; text-underline-offset: 0.2em; }
.sum .crossings { color: #ff7585; }
.answer { font-size: 1.1rem; font-weight: 600; white-space: nowrap; }
.answer small { display: block; font-weight: 400; }

.households { display: grid; grid-template-columns: repeat(7, 1fr); gap: 0.25rem; }
.households button {
  display: block;
  padding: 0.3rem 0;
  border-radius: 0.4rem;
  color: var(--family);
  background: color-mix(in srgb, var(--family) 16%, transparent);
  font-size: 0.85rem;
  text-align: center;
}
.households button[aria-pressed="true"] { color: #14110d; background: var(--family); font-weight: 600; }

.walk { grid-template-columns: 10rem 1fr; align-items: center; }

dialog.about-notebook { width: 84rem; max-width: 98vw; }
dialog.about-explanation { width: 38rem; max-width: 94vw; }
dialog.save { width: 30rem; max-width: 94vw; }
dialog.confirm { overflow-wrap: anywhere; }
dialog header { display: flex; align-items: center; justify-content: space-between; }
dialog.about-notebook footer { display: flex; justify-content: end; gap: 0.5rem; }
dialog h2, dialog h3 { margin: 0; }
dialog p { margin-block: 0.3rem 0.8rem; }

/* Notices keep to a corner of the board, and off the card. */
.toasts { --toasts-inset: auto auto 0.4rem 0.75rem; }

/* On a narrow screen, the panel goes under the board. */

@media (max-width: 760px) {
  main { display: block; height: auto; }
  .tag .words { padding: 0 0.3rem; }
  .slab { aspect-ratio: 4 / 3; }
  .toolbar .tools { display: flex; width: 100%; }
  .toolbar .tools button { flex: 1; flex-direction: column; gap: 0.15rem; height: auto; padding: 0.35rem 0; font-size: 0.75rem; }
}
