@import "stet/look";

@palette { color: #d9b36a; gray: warm }

:root {
  --font-size: 15px;
  --font-heading: "Iowan Old Style", "Palatino Linotype", Palatino, Georgia, "Liberation Serif", serif;
  --radius: 6px;
  --brass: #d9b36a;
  --wood: #211b15;
  --velvet: #0e0c0a;
  --edge: #3d3327;
  --met: #a5e6ae;
}

body { background: #15120e; }
h1, h2, h3, p, figure { margin: 0; }
h1, h2, h3 { font-family: var(--font-heading); font-weight: 500; letter-spacing: 0; }
h2 { font-size: 1.4rem; }
small { color: var(--muted-foreground); }
canvas { display: block; width: 100%; height: auto; }

/* The frame */

.page { max-width: 100rem; margin: auto; padding: 0 1.25rem 2rem; }
.masthead, .masthead hgroup { display: flex; flex-wrap: wrap; align-items: baseline; gap: 0.1rem 1rem; }
.masthead { padding: 0.8rem 0; justify-content: space-between; }
.masthead h1 { font-size: 1.8rem; }
.masthead hgroup p { font: italic 1.05rem var(--font-heading); color: var(--muted-foreground); }
.by-day { color: #62cf97; }
.by-night { color: #f4704f; }

main { display: grid; grid-template-columns: minmax(0, 9fr) minmax(0, 11fr); gap: 1rem; align-items: start; }
.room { display: grid; grid-template-columns: minmax(0, 1fr); gap: 1rem; }

section {
  display: grid;
  grid-template-columns: minmax(0, 1fr);
  gap: 0.7rem;
  padding: 0.8rem 1rem 1rem;
  border: 1px solid var(--edge);
  border-radius: 10px;
  outline: none;
  background: var(--wood);
}

section > header { display: flex; flex-wrap: wrap; align-items: baseline; gap: 0.1rem 0.75rem; }
section > header > button { margin-inline-start: auto; }

@media (max-width: 60rem) {
  .page { padding-inline: 0.5rem; }
  main { grid-template-columns: minmax(0, 1fr); }
  section { padding-inline: 0.6rem; }
}

/* The cloth that a beetle stands on, under each lamp */

.lit { position: relative; display: block; background: radial-gradient(120% 110% at 30% 15%, var(--cloth), var(--velvet)); }
.lit-window { --cloth: #56626e; }
.lit-candle { --cloth: #5e3c1c; }
.lit-dusk { --cloth: #383a63; }
.lit-firefly { --cloth: #414c1f; }
.lit-mercury { --cloth: #435c5c; }
.lit-sodium { --cloth: #6b4510; }

.two-lights { display: grid; grid-template-columns: 1fr 1fr; gap: 1px; }
.two-lights .lit { min-width: 0; padding-top: 0.2rem; }
.seen-as { display: flex; justify-content: center; align-items: center; gap: 0.25rem; font: italic 0.95rem/1.4 var(--font-heading); }
.seen-as.met { color: var(--met); }

/* Cards */

.jewels { display: grid; grid-template-columns: repeat(auto-fill, minmax(10.2rem, 1fr)); gap: 0.6rem; margin: 0; padding: 0; list-style: none; }
.jewel { display: flex; flex-direction: column; margin: 0; overflow: hidden; border: 1px solid var(--edge); border-radius: 8px; background: var(--velvet); }
.jewel .plot { height: 2.4rem; }
.jewel .label { display: flex; flex-wrap: wrap; justify-content: space-between; align-items: baseline; gap: 0 0.4rem; padding: 0.35rem 0.5rem; }
.jewel h3 { font-size: 1.05rem; }
.record { font-size: 0.75rem; font-variant-numeric: tabular-nums; white-space: nowrap; }
.jewel.inspected { border-color: var(--brass); }
.showcase { display: block; width: 100%; padding: 0; outline-offset: -3px; cursor: zoom-in; }
.jewel:has(.showcase:focus-visible) { outline: 2px solid var(--brass); }
.also-meets { padding: 0 0.5rem 0.35rem; line-height: 1.25; color: var(--met); }
.album .request-number { flex-basis: 100%; font-size: 0.8rem; color: var(--brass); }
.moves { display: flex; margin-top: auto; border-top: 1px solid var(--edge); }
.moves button { flex: 1; padding-inline: 0; border-radius: 0; outline-offset: -2px; }
.moves button[aria-pressed="true"] { background: var(--brass); color: var(--velvet); }
.moves button:is([aria-pressed="true"], .primary) { outline-color: var(--velvet); outline-offset: -4px; }

/* A beetle that waits for room */

.waiting { display: grid; gap: 0.4rem; scroll-margin: 1rem; }
.waiting .alert { display: flex; flex-wrap: wrap; justify-content: end; align-items: center; gap: 0.4rem; margin: 0; }
.waiting p { flex: 1 1 15rem; }

/* The last row can be scrolled clear of any toasts. */
.room:has(.waiting) { padding-bottom: 50dvh; }

/* The bench */

@media (min-width: 60.01rem) {
  main { grid-template-rows: auto 1fr; }
  .bench { grid-area: 1 / 1 / 3; position: sticky; top: 0.5rem; max-height: calc(100dvh - 1rem); overflow-y: auto; }
}

.stages { display: grid; grid-template-columns: repeat(2, minmax(0, 1fr)); gap: 0.7rem; margin: 0; }
.stage { container-type: inline-size; overflow: hidden; border-radius: 8px; background: var(--velvet); }
.stage .lit { padding: 0.8rem 0 0.5rem; cursor: grab; touch-action: pan-y; user-select: none; }
.stage .lit:active { cursor: grabbing; }
.verdict { text-align: center; font: italic 1.1rem/1.4 var(--font-heading); }
.swatch { display: inline-block; width: 0.8em; height: 0.8em; margin-inline-end: 0.45em; border-radius: 50%; box-shadow: 0 0 0 1px #fff6; }
.lamps { display: grid; grid-template-columns: repeat(3, minmax(0, 1fr)); border-block: 1px solid var(--edge); }
.lamps button { display: flex; justify-content: center; align-items: center; gap: 0.25rem; min-width: 0; height: 2.1rem; padding: 0; border-radius: 0; font-size: 0.8rem; color: var(--muted-foreground); }
.lamps button:hover { color: var(--foreground); }
.lamps button[aria-pressed="true"] { background: var(--edge); color: var(--brass); }
.tilt { display: flex; align-items: center; gap: 0.5rem; padding: 0.3rem 0.2rem 0.3rem 0.6rem; }
.tilt input { flex: 1; width: 0; }
.tilt small { flex: none; }
.ruler { position: relative; height: 1.3rem; border-top: 1px solid var(--edge); }
.ruler small { position: absolute; translate: -50%; font-size: 0.7rem; white-space: nowrap; }
.stage figcaption { min-height: 2.7rem; margin: 0; padding: 0 0.6rem 0.3rem; line-height: 1.2; }

.layers { display: grid; grid-template-columns: minmax(0, 1fr); gap: 0.6rem; margin: 0; }
.layers > div { display: grid; grid-template: auto auto / 1fr 1fr; grid-auto-flow: column; column-gap: 0.7rem; }
.layers dt { font: 1.05rem var(--font-heading); color: var(--brass); }
.layers dd { margin: 0; }
.layers .films { display: flex; height: 1.2rem; padding-inline: 0.2rem; }
.films i { transform: skewX(-14deg); background: linear-gradient(90deg, #e9eef0b0 50%, #e9eef018 50%); }

/* High contrast replaces backgrounds, but these ones are pictures. */
@media (forced-colors: active) {
  .swatch { forced-color-adjust: none; box-shadow: 0 0 0 1px CanvasText; }
  .films i { forced-color-adjust: none; background: linear-gradient(90deg, CanvasText 50%, Canvas 50%); }
}

/* On a narrow stage the verdict always has room for two lines, so that the slider never moves. */
@container (width < 19rem) {
  .verdict { min-height: 2.4em; padding-inline: 0.3rem; align-content: center; font-size: 1rem; line-height: 1.2; }
}

@container (width < 14rem) {
  .lamps { grid-template-columns: repeat(2, minmax(0, 1fr)); }
}

@media (max-width: 34rem) {
  .layers > div { grid-template-columns: 1fr 3fr; }
  .ruler small { font-size: 0.6rem; }
  .nursery > header > p { order: 1; flex-basis: 100%; }
}

/* The nursery */

.nursery > header { align-items: center; scroll-margin: 1rem; }
.nursery > header > p { flex-grow: 1; width: 10rem; }
.take-back { display: flex; flex-wrap: wrap; align-items: center; gap: 0.3rem 0.75rem; }
.price { display: block; color: var(--brass); }
.larvae { display: grid; grid-template-columns: repeat(auto-fit, minmax(6.2rem, 1fr)); gap: 0.6rem 0; margin: 0; padding: 0.8rem 0.3rem; border-radius: 8px; list-style: none; background: var(--velvet); }
.larvae li { display: grid; align-content: start; justify-items: center; margin: 0; font-size: 0.85rem; }
.larvae li > svg { width: 5rem; margin-bottom: 0.3rem; overflow: visible; fill: var(--velvet); stroke: var(--foreground); transition: scale 1.2s; }
.eating li > svg { scale: 1.3; }
.forecast { font: italic 1rem/1.4 var(--font-heading); }
.winner, .promise.met { color: var(--met); }
.winner { text-align: center; }
.winner small { display: block; padding-inline: 0.3rem; font-size: 0.75rem; font-weight: 400; color: inherit; }
.diets { display: flex; flex-wrap: wrap; gap: 0.4rem; }
.diets button:has(.promise) { display: grid; grid-template-columns: auto auto; row-gap: 0; height: auto; padding-block: 0.3rem; }
.promise { grid-column: 1 / 3; }
.diets button[aria-pressed="true"] { border-color: var(--brass); background: var(--edge); color: var(--brass); }

@media (prefers-reduced-motion: no-preference) {
  .larvae g { animation: wriggle 0.7s ease-in-out infinite alternate; }
  .eating g { animation-duration: 0.2s; }
  .nursery .jewel { animation: emerge 0.6s ease-out; }
}

@keyframes wriggle { to { translate: 1px -4px; } }
@keyframes emerge { from { opacity: 0; } }

/* The desk, and the letter in hand */

.desk { gap: 0.5rem; }
.desk [role="tablist"] { display: grid; grid-template-columns: repeat(3, minmax(0, 1fr)); gap: 0.4rem; margin: 0; overflow: visible; border: 0; box-shadow: none; }
.desk [role="tab"] { display: grid; grid-template-columns: minmax(0, 1fr); align-content: start; gap: 0; height: auto; margin: 0; padding: 0.4rem 0.6rem 0.5rem; border: 1px solid var(--edge); border-radius: 4px; box-shadow: none; outline-offset: 1px; background: var(--velvet); color: var(--foreground); font-weight: 400; line-height: 1.3; text-align: start; white-space: normal; }
.desk [role="tab"]:hover { border-color: var(--brass); }
.desk [role="tab"][aria-selected="true"] { border-color: #f1e7d0; background: #f1e7d0; color: #2a2118; }
.desk [role="tabpanel"] { margin: 0; padding: 0; }
.purse { margin-inline-start: auto; font: 1.1rem var(--font-heading); color: var(--brass); }
.purse svg { margin-inline-end: 0.35rem; }
.number-line { display: flex; justify-content: space-between; color: var(--brass); }
[aria-selected="true"] .number-line { color: #5c4d39; }
.collector { margin-bottom: 0.15rem; font: 600 1rem/1.2 var(--font-heading); }
.wish { font-size: 0.8rem; }

@media (max-width: 34rem) {
  .desk [role="tablist"] { grid-template-columns: minmax(0, 1fr); }
}

.letter { gap: 0.35rem; padding-bottom: 0.7rem; border: 0; border-radius: 4px; color: #2a2118; background: linear-gradient(160deg, #f1e7d0, #e0d0ac); }
.letter small { color: #5c4d39; }
.letter button:not(.primary) { border: 1px solid #2a211850; background: none; color: inherit; }
.letter button.primary { background: #1c5c34; color: white; }
.letter footer { display: flex; align-items: center; gap: 0.6rem; }
.letter footer button { flex: none; }
.words { font: italic 1.08rem/1.35 var(--font-heading); }
.wishes { display: grid; grid-template-columns: repeat(auto-fit, minmax(15rem, 1fr)); gap: 0 0.7rem; margin: 0; padding: 0; list-style: none; }
.wishes li { display: grid; grid-template-columns: auto 1fr; column-gap: 0.5rem; margin: 0; }
.wishes strong { grid-column: 2; align-self: end; font: 600 1.1rem/1.2 var(--font-heading); }
.wishes strong::first-letter { text-transform: uppercase; }
.wheel { grid-area: 1 / 1 / 3; width: 4.3rem; }
.judgment { grid-column: 2; color: #8a2f1c; }
.judgment.met { color: #1c5c34; }

/* In high contrast a button that's on keeps its own colors, but the paper behind it goes. */
@media (forced-colors: active) {
  .letter button[aria-pressed="true"] { background: Highlight; color: HighlightText; }
}

/* Dialogs */

dialog.thanks { display: grid; gap: 0.8rem; width: min(40rem, 100vw - 1rem); max-width: none; text-align: center; }
.thanks > * { margin: 0; }
.thanks h2 { font-size: 1.8rem; }
.thanks .lit { padding-block: 1rem 0.5rem; }
.thanks button { justify-self: center; }

dialog.guide { width: min(38rem, 100vw - 1rem); max-width: none; }
.guide > * { margin: 0; }
.guide h2 { outline: none; }
.guide h3 { margin-block: 1rem 0.2rem; font-size: 1.15rem; color: var(--brass); }
.guide button { margin-top: 1.2rem; }
