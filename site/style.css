@import "stet/look";
@palette { color: #2fbf9f; gray: warm }

/* Each part of the page has a section, which ends with what it does in smaller windows. A phone is
   a window that's at most 700px wide, or at most 520px high. */

/* ---- The picture ---- */

:root { --font-size: 14px; --font-heading: "Iowan Old Style", Palatino, Georgia, serif; }
html, body { margin: 0; height: 100%; overflow: hidden; background: #0b0a10; }
main { color: #f3ece2; user-select: none; }

canvas { position: fixed; inset: 0; width: 100%; height: 100%; touch-action: none; outline-offset: -2px; }
canvas.rock { cursor: none; }
canvas.plateau { cursor: pointer; }
canvas.valley { cursor: s-resize; }
.past canvas:is(.plateau, .valley) { cursor: auto; }

/* Everything else floats over the canvas, and only the controls take the pointer from it. */
header, footer, .labels, [role="alert"] { position: fixed; pointer-events: none; text-shadow: 0 1px 6px #000a; }
[role="alert"] { inset: 45% 1rem auto; text-align: center; }

@media (max-width: 700px), (max-height: 520px) {
  :root { --font-size: 12px; }
}

/* ---- The heading ---- */

header { inset: 0.9rem 1.4rem auto; }
header.backed { width: fit-content; border-radius: 0.1rem; background: #16110ee0; box-shadow: 0 0 0 0.4rem #16110ee0; }
header > * { width: fit-content; }
h1 { margin: 0; font-size: 1.7rem; font-weight: 500; letter-spacing: 0.01em; }
header p { margin: 0.15rem 0 0; font-size: 1.05rem; color: #e4dfdc; }

.key { display: flex; flex-wrap: wrap; gap: 0 1rem; margin: 0.3rem 0 0; padding: 0; list-style: none; font-size: 0.8rem; color: #d5cfd2; }
.key i { display: inline-block; width: 0.65rem; height: 0.65rem; margin-inline-end: 0.35rem; border-radius: 2px; box-shadow: 0 0 0 1px #fff5; }
.key .acidity { width: 3rem; margin-inline: 0.35rem; background: linear-gradient(90deg, #3fe0ae, #19b4d6, #2c6be0); }
.key .dry { background: #7a5d40; }
.key .soaked { background: #31455c; }
.key .shale { background: #502c29; }

@media (max-width: 700px), (max-height: 520px) {
  header { inset: 0.5rem 0.8rem auto; }
  h1 { font-size: 1.3rem; }
  header p { font-size: 0.85rem; }
}
@media (max-height: 520px) {
  .key { display: none; }
}

/* ---- The totals and the controls ---- */

footer {
  inset: auto 0 0; padding: 1.2rem 1.4rem 0.6rem;
  display: flex; flex-wrap: wrap; gap: 0.5rem 2rem; align-items: end; justify-content: space-between;
  background: linear-gradient(transparent, #0b0a10c0);
}
.totals { display: flex; flex-wrap: wrap; gap: 0.2rem 1.6rem; margin: 0; }
.totals dt { font-size: 0.75rem; color: #b3a79f; }
.totals dd { margin: 0; font-variant-numeric: tabular-nums; }

.controls { display: flex; flex-wrap: wrap; gap: 0.4rem 0.6rem; align-items: center; pointer-events: auto; text-shadow: none; }
.controls label { margin-inline-end: 0.6rem; font-size: 0.9rem; }
.controls [aria-expanded="true"] { color: #62dcc0; border-color: currentColor; }

.zoom { position: fixed; inset: auto 0.7rem 3rem auto; }

/* The controls take two rows here. */
@media (max-width: 820px) {
  .zoom { bottom: 5.5rem; }
}
@media (max-width: 700px), (max-height: 520px) {
  footer { padding: 0.6rem 0.8rem 0.4rem; gap: 0.3rem 1rem; }
  .totals { gap: 0 1rem; font-size: 0.8rem; }
  .controls { column-gap: 0.3rem; }
  .controls label { margin-inline-end: 0.2rem; font-size: 0.8rem; }
  .zoom { display: none; }
}
@media (max-height: 520px) {
  .totals dt, .totals dd { display: inline; margin-inline-end: 0.3rem; }
}

/* On a phone that's held sideways, a second row of controls would lie over the lowest level. */
@media (max-height: 520px) and (min-width: 661px) and (max-width: 820px) {
  .controls svg { display: none; }
  .controls button { padding-inline: 0.55rem; }
}

/* ---- The levels' names and the hints ---- */

.labels { inset: 0; overflow: hidden; }
.labels > span { position: absolute; white-space: nowrap; font-size: 0.85rem; }
.level { translate: 0 -50%; font-family: var(--font-heading); font-style: italic; color: #e9d6b4; }
.hint {
  translate: -50% -50%; display: flex; align-items: center; gap: 0.3rem;
  padding: 0.2rem 0.7rem 0.2rem 0.5rem; border-radius: 1rem; color: #cfe9f5; background: #0d2233c0;
}
.hint.crowded { visibility: hidden; }
.handle.urgent { background: #17527a; }
@media (prefers-reduced-motion: no-preference) {
  .handle.urgent { animation: beckon 0.8s ease-in-out infinite alternate; }
}
@keyframes beckon { to { transform: translateY(0.45rem); } }

@media (max-width: 700px), (max-height: 520px) {
  .labels > span { font-size: 0.65rem; }
}
@media (max-width: 700px) {
  .level { translate: -55% -50%; }
  .handle { translate: -65% 0; }
}

/* ---- The chart ---- */

/* The chart takes its room from the picture, so that it covers none of the cave. */
main:has(.history) { position: fixed; inset: 0; display: grid; grid-template: minmax(0, 1fr) auto auto / minmax(0, 1fr); }
main:has(.history) > :is(canvas, .labels, .zoom) { position: relative; inset: 0; grid-area: 1 / 1; }
main:has(.history) > .zoom { place-self: end; margin-inline-end: 0.7rem; }
main:has(.history) > footer { position: static; padding-top: 0.3rem; background: #14110f; }
main:has(.history) > header { top: 0.4rem; line-height: 1.25; }
main:has(.history) > header p { font-size: 0.85rem; }
main:has(.history) h1 { position: absolute; opacity: 0; }
@media (max-width: 350px) {
  main:has(.history) .totals { column-gap: 0.4rem; }
}

/* The strip is as high as the chart's rows together. That's fixed by the window alone, so the
   picture stays still when the notebook docks in the strip. */
.strip:has(.history) {
  --top-gap: 0.3rem;
  --when-row: 2.1rem;
  --title-row: 0rem;
  --plot-row: clamp(4.5rem, min(20vh, 30vw), 15rem);
  --years-row: 1.3rem;
  height: calc(var(--top-gap) + var(--when-row) + var(--title-row) + var(--plot-row) + var(--years-row));
  display: flex; box-sizing: content-box; border-top: 1px solid #fff2; background: #14110f;
}

/* The bars' title shares the first row, or in a narrow chart has a row to itself. Either way, the
   plot gets whatever height is left. */
.history {
  --heights-column: 2.3rem;
  --title-column: 12rem;
  --bars-column: 17%;
  --wide-chart:
    "when    when  title title" var(--when-row)
    "heights plot  plot  bars " minmax(0, 1fr)
    ".       years years .    " var(--years-row)
    / var(--heights-column) minmax(0, 1fr) var(--title-column) var(--bars-column);
  --narrow-chart:
    "when    when  when " var(--when-row)
    "title   title title" auto
    "heights plot  bars " minmax(0, 1fr)
    ".       years .    " var(--years-row)
    / var(--heights-column) minmax(0, 1fr) var(--bars-column);
  display: grid; grid-template: var(--wide-chart); gap: 0 0.5rem;
  flex: 1; min-width: 0; min-height: 0; padding: var(--top-gap) 1.4rem 0;
  font-size: 0.75rem; font-variant-numeric: tabular-nums; color: #b3a79f;
}
.history p { margin: 0; }
.history small { font-size: inherit; }
.history svg { display: block; width: 100%; height: 100%; background: #0b0a10; }
.history path { fill: none; vector-effect: non-scaling-stroke; }
.history span { position: absolute; white-space: nowrap; line-height: 1.1; pointer-events: none; }
.when { grid-area: when; display: flex; gap: 0.8rem; align-items: center; font-size: 0.95rem; color: #f3ece2; }
.past .when p { min-width: 13em; color: #62dcc0; }
.heights { grid-area: heights; position: relative; }
.heights span { right: 0; translate: 0 -50%; }
.years { grid-area: years; position: relative; }
.years span { top: 0.25rem; translate: -50% 0; }
.plot { grid-area: plot; position: relative; cursor: ew-resize; touch-action: none; }
.rule { stroke: #ffffff14; }
.squeezed { fill: #ffffff0d; }
.river { stroke: #4aa8f0; stroke-width: 2; }
.picked { stroke: #62dcc0; stroke-width: 2; }
.digit { visibility: hidden; }
.dot { translate: -50% -50%; border-radius: 50%; background: #e9d6b4; }
.mark { text-shadow: 0 0 2px #0b0a10, 0 0 2px #0b0a10; text-align: center; color: #e9d6b4; }
.mark small { display: block; color: #b3a79f; }
.mark.low small { display: inline; }
.bars { grid-area: bars; }
.bars rect { fill: #e9b468; }
.longest { grid-area: title; place-self: end; padding-bottom: 0.15rem; text-align: end; line-height: 1.2; }
.longest small { color: #e9b468; }

@media (max-width: 700px), (max-height: 520px) {
  .history {
    --heights-column: 2rem; --title-column: 10rem; --bars-column: 15%;
    padding-inline: 0.5rem; column-gap: 0.3rem; font-size: 0.68rem;
  }
  .when { font-size: 0.8rem; }
}

/* A narrow window's strip is higher by one line of the title. */
@media (max-width: 700px) {
  .strip:has(.history) { --title-row: 0.95rem; }
  .history { grid-template: var(--narrow-chart); }
}

/* A short window has no gap above the chart. Unless it's narrow too, its rows are also lower. */
@media (max-height: 520px) {
  .history { padding-top: 0; }
}
@media (max-height: 520px) and (width > 700px) {
  .strip:has(.history) { --top-gap: 0rem; --when-row: 2rem; --plot-row: 20vh; --years-row: 1rem; }
}

/* ---- The notebook ---- */

/* It's sized by its type. page/berth.stet chooses its berth, and places it there. */
.berth { position: fixed; right: 0; box-sizing: border-box; width: 26.8rem; padding: 0.9rem; font-size: 0.88rem; pointer-events: none; }
.berth.left { left: 0; }
.notebook { display: flex; gap: 0.9em; padding: 0.7em; border-radius: 0.6rem; background: #16110ee0; box-shadow: 0 2px 16px #0006; }
.notebook svg { flex: none; width: 9.66em; height: 9.66em; border-radius: 0.3rem; background: #382c22; }
.notebook h2 { margin: 0 0.5em 0 0; font-size: 1.48em; font-weight: 500; }
.notebook p { margin: 0 0 0.35em; font-size: 1em; line-height: 1.3; color: #c4b8ad; }
.notebook .size { color: #f0c584; }
.notebook .date { margin: 0; font-style: italic; color: #e9d6b4; }
.notebook .dripstone { margin: 0; color: #fff3de; }
.notebook .wet { color: #62dcc0; }
.air { fill: #e9b468; }
.stalactite, .stalagmite { fill: #fffaf0; stroke: #8a6238; stroke-width: 0.035; }
.water { fill: #18a8a4; }
.caver { fill: #d9cdbf; }
.caver path { fill: none; stroke: #d9cdbf; stroke-width: 0.17; stroke-linecap: round; stroke-linejoin: round; }

/* The heading leaves room for the notebook's width and a gap, or else gives way to it. */
@media (min-width: 1001px) {
  header { max-width: calc(100vw - 29rem); }
}
@media (max-width: 1000px) {
  main:has(.notebook) header { opacity: 0; }
}
main:has(.berth.left) header { opacity: 0; }

/* In the corner of a small window, it has to fit beneath the lamp or to one side of it. */
@media (max-width: 700px), (max-height: 520px), (max-width: 1060px) and (max-height: 760px) {
  .berth.corner { width: min(21.8rem, 100vw); padding: 0.4rem; font-size: 0.75rem; }
  .corner svg { width: 6em; height: 6em; }
  .corner :is(h2, .size) { display: inline-block; line-height: 1; }
  .corner p { margin-block: 0; }
}

/* A short window has no room beneath. So it fits beside a lamp that's in the very middle, with 2px
   to spare for rounding. `--lamp-reach` comes from page/berth.stet. */
@media (max-height: 520px) {
  .berth.corner { max-width: calc(50vw - 100vh * var(--lamp-reach) - 2px); }
}

/* With the chart open, it's smaller still, whether it's above the slice, beside it or docked. */
.berth:not(.corner) { width: min(33em, 100vw); padding: 0.4rem; font-size: clamp(0.7rem, min(1.7vh, 1.4vw), 0.88rem); }
.berth:not(.corner) svg { width: 6.4em; height: 6.4em; }
.berth:not(.corner) :is(h2, .size) { display: inline-block; line-height: 1; }
.berth:not(.corner) p { margin-block: 0; line-height: 1.2; }

.beside .notebook { flex-wrap: wrap; }
.berth.beside svg { width: 8em; height: 8em; }
.beside .notebook > div { flex: 1 1 15em; }

/* Docked, it takes its room from the chart, and the strip keeps its height. */
.berth.docked { position: static; width: 29em; flex: none; align-self: center; padding: 0; }
.docked .notebook { gap: 0.6em; padding: 0.3em 0.7em; background: none; box-shadow: none; }
.history:has(+ .docked) {
  --when-row: 2.1rem; --years-row: 1.1rem; --heights-column: 2.3rem; --bars-column: 15%;
  grid-template: var(--narrow-chart); padding-inline-end: 0.5rem;
}

/* A narrow window has no room for them side by side, so the notebook goes over a flatter chart. */
@media (max-width: 660px) {
  .strip:has(.docked) { flex-direction: column-reverse; }
  .berth.docked { width: 100%; font-size: 0.66rem; }
  .berth.docked svg { width: 5em; height: 5em; }
  .berth.docked p { line-height: 1.15; }
  .docked .notebook { padding-block-end: 0; }
  .history:has(+ .docked) { --when-row: 1.9rem; --years-row: 1rem; --heights-column: 2rem; padding-top: 0; }
  .history:has(+ .docked) :is(.longest, .heights span:not(:nth-child(4n + 1))) { display: none; }
}
