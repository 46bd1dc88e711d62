@import "stet/look";

@palette { color: #d9b36a; gray: warm }

:root {
  --font-size: 15px;
  --font-heading: "Iowan Old Style", "Palatino Linotype", Palatino, Georgia, "Liberation Serif", serif;
  --radius: 6px;
  --brass: #d9b36a;
  --wood: #211b15;
  --velvet: #0e0c0a;
  --edge: #3d3327;
  --met: #a5e6ae;
}

body { background: #15120e; }
h1, h2, h3, p, figure { margin: 0; }
h1, h2, h3 { font-family: var(--font-heading); font-weight: 500; letter-spacing: 0; }
h2 { font-size: 1.4rem; }
small { color: var(--muted-foreground); }
canvas { display: block; width: 100%; height: auto; }

/* The frame */

.page { max-width: 100rem; margin: auto; padding: 0 1.25rem 2rem; }
.masthead, .masthead hgroup { display: flex; flex-wrap: wrap; align-items: baseline; gap: 0.1rem 1rem; }
.masthead { padding: 0.8rem 0; justify-content: space-between; }
.masthead h1 { font-size: 1.8rem; }
.masthead hgroup p { font: italic 1.05rem var(--font-heading); color: var(--muted-foreground); }
.by-day { color: #62cf97; }
.by-night { color: #f4704f; }

main { display: grid; grid-template-columns: minmax(0, 9fr) minmax(0, 11fr); gap: 1rem; align-items: start; }
.room { display: grid; grid-template-columns: minmax(0, 1fr); gap: 1rem; }

section {
  display: grid;
  grid-template-columns: minmax(0, 1fr);
  gap: 0.7rem;
  padding: 0.8rem 1rem 1rem;
  border: 1px solid var(--edge);
  border-radius: 10px;
  outline: none;
  background: var(--wood);
}

section > header { display: flex; flex-wrap: wrap; align-items: baseline; gap: 0.1rem 0.75rem; }
section > header > button { margin-inline-start: auto; }

@media (max-width: 60rem) {
  .page { padding-inline: 0.5rem; }
  main { grid-template-columns: minmax(0, 1fr); }
  section { padding-inline: 0.6rem; }
}

/* The cloth that a beetle stands on, under each lamp */

.lit { position: relative; display: block; background: radial-gradient(120% 110% at 30% 15%, var(--cloth), var(--velvet)); }
.lit-window { --cloth: #56626e; }
.lit-candle { --cloth: #5e3c1c; }
.lit-dusk { --cloth: #383a63; }
.lit-firefly { --cloth: #414c1f; }
.lit-mercury { --cloth: #435c5c; }
.lit-sodium { --cloth: #6b4510; }

.two-lights { display: grid; grid-template-columns: 1fr 1fr; gap: 1px; }
.two-lights .lit { min-width: 0; padding-top: 0.2rem; }
.seen-as { display: flex; justify-content: center; align-items: center; gap: 0.25rem; font: italic 0.95rem/1.4 var(--font-heading); }
.seen-as.met { color: var(--met); }

/* Cards */

.jewels { display: grid; grid-template-columns: repeat(auto-fill, minmax(10.2rem, 1fr)); gap: 0.6rem; margin: 0; padding: 0; list-style: none; }
.jewel { margin: 0; overflow: hidden; border: 1px solid var(--edge); border-radius: 8px; background: var(--velvet); }
.jewel .plot { height: 2.4rem; }
.jewel .label { display: flex; flex-wrap: wrap; justify-content: space-between; align-items: baseline; gap: 0 0.4rem; padding: 0.35rem 0.5rem; }
.jewel h3 { font-size: 1.05rem; }
.record { font-size: 0.75rem; font-variant-numeric: tabular-nums; white-space: nowrap; }
