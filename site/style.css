@import "stet/look";

@palette { color: #e0a458; gray: warm }

:root {
  --font-size: 14px;
  --font-heading: "Iowan Old Style", "Palatino Linotype", Palatino, Georgia, serif;
  --radius: 8px;
  --panel: #1c1917;
  --well: #0b0a09;
  --tie: #ff5fd2;
}

/* The page's frame. On a wide screen the views take all the room that the window has. */
.lab {
  display: grid;
  grid-template: "masthead bench" auto "findings bench" 1fr / minmax(25rem, 30rem) auto;
  justify-content: center;
  gap: 12px 20px;
  min-height: 100dvh;
  padding: 14px 20px;
}

.masthead { grid-area: masthead; }
.masthead h1 { font-size: 1.7rem; line-height: 1.2; }
.masthead .row { margin-top: 8px; }
.specimen { align-items: center; margin-left: -8px; }
.masthead p { margin-top: 4px; color: var(--muted-foreground); }

.bench {
  grid-area: bench;
  position: sticky;
  top: 14px;
  align-self: start;
  display: flex;
  flex-direction: column;
  gap: 10px;
  width: min(100vw - 28.75rem, max((100dvh - 232px) * 1.4 + 10px, 700px));
}

/* The columns are in the proportion of the block's sides, so a cell is one size in every view. */
.views {
  display: grid;
  grid-template: "top model" auto "front side" auto / minmax(0, 4fr) minmax(0, 3fr);
  gap: 10px;
}

/* Each plane has a color, for its title, its slider and its line in the other views. */
.axis-z, .plane-top { --plane: #8fb8ff; }
.axis-y, .plane-front { --plane: #a5e0a0; }
.axis-x, .plane-side { --plane: #ff9d94; }
.plane-top { grid-area: top; }
.plane-front { grid-area: front; }
.plane-side { grid-area: side; }

.pane {
  container-type: inline-size;
  position: relative;
  display: flex;
  flex-direction: column;
  border-radius: var(--radius);
  background: var(--panel);
}
.pane > header { display: flex; align-items: center; gap: 8px; height: 28px; padding: 0 10px; }
.pane h2 { margin: 0; font: 600 0.85rem var(--font-sans); color: var(--plane, inherit); }
.position, .hint {
  font-size: 0.85rem;
  color: var(--muted-foreground);
  font-variant-numeric: tabular-nums;
}

.pane > header { white-space: nowrap; padding-right: 2px; }
.enlarge {
  width: 26px;
  height: 26px;
  min-height: 0;
  margin-left: auto;
  color: var(--muted-foreground);
}
/* A header that has no room for the badge puts it on the picture, and then does without a word. */
@container (max-width: 18em) {
  .pane .badge { position: absolute; top: 32px; left: 4px; z-index: 1; pointer-events: none; }
}
@container (max-width: 11em) { .position .noun { display: none; } }
.views:has(.enlarged) .pane:not(.enlarged) { display: none; }
.pane.enlarged { grid-area: 1 / 1 / -1 / -1; }
.model.enlarged .stage { width: min(100%, 100dvh - 170px); margin-inline: auto; }

/* A stage is a canvas with an SVG over it. */
.stage { position: relative; background: var(--well); }
.stage canvas { display: block; width: 100%; image-rendering: pixelated; }
.stage svg {
  position: absolute;
  inset: 0;
  width: 100%;
  height: 100%;
  cursor: crosshair;
  touch-action: none;
}
.stage svg:focus:not(:focus-visible) { outline: none; }
.stage svg * { pointer-events: none; vector-effect: non-scaling-stroke; }
.crosshair { fill: none; stroke: var(--plane); opacity: 0.55; }

.outline { fill: none; stroke-width: 1.5; stroke-linecap: square; }
.outline.thick { stroke-width: 2.5; }
.hatch { fill: var(--tie); opacity: 0.8; }
.dot { fill: black; opacity: 0.8; }
.key-ties {
  width: 14px;
  height: 14px;
  background: repeating-linear-gradient(135deg, var(--tie) 0 1.5px, transparent 0 4px);
}
.reach { min-width: 8.5em; }
.brush { fill: none; stroke: white; stroke-width: 1.5; }

.model {
  grid-area: model;
  overflow: hidden;
  background: radial-gradient(circle at 45% 45%, #2b2622, var(--well) 85%);
}
.model .stage { margin-block: auto; background: none; }
.model .stage canvas { image-rendering: auto; }
.model .stage svg { cursor: grab; }
.cut { fill: none; stroke: var(--plane); opacity: 0.28; }
.crossing { fill: white; stroke: black; }
.placeholder {
  position: absolute;
  inset: 60% 20% auto;
  text-align: center;
  color: var(--muted-foreground);
  pointer-events: none;
}

.scrubber { position: relative; height: 30px; }
.scrubber svg { position: absolute; inset: 4px 0 2px; width: 100%; height: 24px; }
.doubts { fill: var(--tie); opacity: 0.4; }
.advised { fill: var(--primary); }
.painted { fill: var(--foreground); }

/* The thumb is as narrow as a slice, so that it lines up with the chart behind it. */
.scrubber input {
  position: absolute;
  inset: 0;
  width: 100%;
  height: 100%;
  min-height: 0;
  margin: 0;
  appearance: none;
  background: none;
  cursor: ew-resize;
}
.scrubber input::-webkit-slider-runnable-track {
  height: 30px;
  background: linear-gradient(#4a443e, #4a443e) 0 24px / 100% 1px no-repeat;
}
.scrubber input::-webkit-slider-thumb {
  appearance: none;
  width: 5px;
  height: 28px;
  margin: 1px 0 0;
  border: 0;
  border-radius: 2px;
  background: var(--plane);
  box-shadow: 0 0 0 1px var(--well);
}
.scrubber input::-moz-range-track, .scrubber input::-moz-range-progress { background: none; }
.scrubber input::-moz-range-thumb {
  width: 5px;
  height: 28px;
  border: 0;
  border-radius: 2px;
  background: var(--plane);
}

/* The controls above and below the views. */
.toolbar {
  display: flex;
  flex-wrap: wrap;
  align-items: center;
  justify-content: space-between;
  gap: 6px 8px;
}
.tools { display: flex; flex-wrap: wrap; gap: 2px; }
.toolbar button { gap: 6px; padding-inline: 8px; }
/* The labels are tighter, so that the toolbar is one row on a small laptop. */
.toolbar .tools:first-child button { gap: 4px; padding-inline: 6px; }
.toolbar button[aria-pressed="true"] {
  background: #3a342e;
  box-shadow: inset 0 0 0 1.5px var(--foreground);
}
.swatch { display: inline-block; flex: none; width: 0.8em; height: 0.8em; border-radius: 50%; }
.swatch:not(.locked) { background: currentColor; }
/* The padlock takes no more room than the dot, so that the toolbar doesn't wrap anew. */
.swatch.locked { position: relative; }
.swatch svg { position: absolute; inset: -0.2em; width: 1.2em; height: 1.2em; stroke-width: 2.75; }

.options { display: flex; flex-wrap: wrap; align-items: center; gap: 6px 18px; }
.options label, .toolbar label {
  display: flex;
  align-items: center;
  gap: 8px;
  white-space: nowrap;
}
.slider input { width: 5.5rem; }

/* The advice, the report and the answers. */
.findings { grid-area: findings; display: flex; flex-direction: column; gap: 10px; min-width: 0; }
.stale { opacity: 0.55; transition: opacity 0.2s 0.15s; }

.next-step {
  display: grid;
  gap: 10px;
  padding: 12px 14px;
  border-left: 3px solid var(--primary);
  border-radius: var(--radius);
  background: var(--panel);
  font-variant-numeric: tabular-nums;
  /* Or a browser might scroll the page to keep a line still, as those above it come and go. */
  overflow-anchor: none;
}
/* The unseen words and buttons share the real ones' places, and keep room for the longest. */
.next-step .words { grid-area: 1 / 1; }
.next-step .row { grid-area: 2 / 1; align-self: end; }
.unseen { visibility: hidden; }
.findings h2 { margin: 0 0 4px; font-size: 1.2rem; }
.next-step p { margin: 2px 0 0; color: var(--muted-foreground); }

.bones :is(th, td) { height: 32px; padding-block: 0; white-space: nowrap; }
.bones td { border-color: #4a443e; }
.bones td:last-child { padding-left: 0; }
.bones th:last-child button { margin-right: 0; padding-right: 0; }
.name, .contact { display: inline-flex; align-items: center; gap: 6px; }
/* The padding keeps a row's names closer to each other than to the next row's. */
.contacts { display: flex; flex-wrap: wrap; justify-content: end; gap: 0 6px; }
.contacts:has(.contact) { padding-block: 7px; }
.contact { gap: 3px; font-size: 0.8rem; line-height: 1.25; }
.bones .lock { display: flex; width: 4.2rem; min-height: 24px; margin-block: 2px 6px; padding: 0; }
@media (pointer: coarse) { .bones .lock { min-height: 36px; } }
.bones :is(th, td):first-child { padding-left: 4px; }
.bones td:first-child { padding-top: 4px; }
.difference { display: block; font-size: 0.85rem; font-weight: 600; color: var(--primary); }
.bones button.link { min-width: 24px; justify-content: end; }

.tally-bar { display: block; width: 100%; height: 8px; margin-top: 10px; border-radius: 4px; }
.tally {
  margin-top: 6px;
  font-size: 0.85rem;
  color: var(--muted-foreground);
  font-variant-numeric: tabular-nums;
}

.answers { display: grid; gap: 8px; }
.verdict { margin: 0; }
.key-mistakes { width: 10px; height: 10px; background: white; }
.scores { display: grid; gap: 1px; margin: 0; padding: 0; list-style: none; scroll-margin: 12px; }
.scores li {
  display: grid;
  grid-template-columns: 9.5rem 4.5rem 1fr 2.6rem;
  align-items: center;
  gap: 8px;
  margin: 0;
}
.scores button { grid-column: span 2; justify-self: start; min-height: 0; }
.scores meter { width: 100%; }
.percent { text-align: end; font-variant-numeric: tabular-nums; }

/* Only the newest brief notice shows, which is the first, and presses go through it. */
.toasts, .toast[data-kind="info"] { pointer-events: none; }
.toast:not([data-kind="info"]) { pointer-events: auto; }
.toast[data-kind="info"] ~ .toast[data-kind="info"], .toast[data-kind="info"] button {
  display: none;
}

dialog.help {
  grid-template-columns: repeat(auto-fit, minmax(17rem, 1fr));
  gap: 12px 36px;
  width: 54rem;
  max-width: calc(100vw - 24px);
}
dialog.help[open] { display: grid; }
.help p { margin-block: 10px; }
/* This has the focus, and would otherwise scroll a phone past the first words. */
.help button.primary { position: sticky; bottom: 0; }
.help dl { margin: 0; font-size: 0.9rem; }
.help dl :is(div, dt, dd) { min-height: 0; padding-block: 2px; }

/* In one column, the advice comes before the views and the tools stay in reach. */
@media (max-width: 1100px) {
  .lab {
    display: flex;
    flex-direction: column;
    justify-content: start;
    max-width: 54rem;
    margin-inline: auto;
    padding: 12px;
  }
  .findings { display: contents; }
  .bench { order: 1; position: static; width: auto; }
  .report, .answers { order: 2; }
  .toolbar {
    position: sticky;
    top: 0;
    z-index: 2;
    padding-block: 4px;
    background: var(--background);
  }
  .model .stage svg { touch-action: pan-y; }
}

@media (max-width: 620px) {
  .views {
    grid-template: "top top" auto "front side" auto "model model" auto / minmax(0, 4fr) minmax(0, 3fr);
    gap: 6px;
  }
  .pane > header { gap: 4px; padding-left: 6px; }
  .position { font-size: 0.75rem; }
  .help button.primary { width: 100%; box-shadow: 0 10px 0 16px var(--popover); }
  .toolbar .tools:first-child { flex: 1 0 100%; flex-wrap: nowrap; }
  .toolbar .tools:first-child button {
    flex: 1;
    flex-direction: column;
    gap: 2px;
    padding: 4px 0;
    font-size: 0.8rem;
  }
}

/* The table's columns have fixed widths, which add up to more than a phone has, and are too narrow
   for a touch screen's larger type. */
@media (max-width: 620px), (pointer: coarse) {
  .bones table { table-layout: auto !important; width: 100% !important; min-width: 0 !important; }
  .bones :is(col, th) { width: auto !important; }
  .bones :is(th, td) { padding-inline: 4px; }
  .bones th button { margin-inline: 0; padding-inline: 0; }
}

/* A narrow phone has no room for a touch screen's larger type. */
@media (max-width: 420px) {
  .next-step, .next-step button, .bones td, .scores { font-size: 0.875rem; }
  .next-step button { padding-inline: 10px; }

  /* A heading's arrow goes under it. */
  .bones :is(th, td) { padding-inline: 2px; }
  .bones th button { flex-direction: column; gap: 0; font-size: 0.75rem; }
  .bones .lock { width: 3.75rem; }

  .scores li { grid-template-columns: 8rem 4rem 1fr 2.4rem; gap: 4px; }
}
