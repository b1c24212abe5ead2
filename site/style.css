@import "stet/look";

@palette { color: #ffcf33; gray: cool; }

:root {
  --font-heading: "Iowan Old Style", "Palatino Linotype", Palatino, Georgia, serif;
  --font-size: 14px;
  --radius: 10px;
  --glass: rgb(4 26 48 / 0.62);
  --solid-panel: #082440;
  --edge: 1.1rem;
}

html, body { height: 100%; overflow: hidden; background: #04223c; }
main { color: white; }

canvas {
  position: fixed;
  inset: 0;
  width: 100%;
  height: 100%;
  touch-action: none;
  cursor: crosshair;
}

.notice { position: fixed; inset: 40% 1rem auto; text-align: center; font-size: 1.3rem; }

/* The readouts let presses through to the water. */
.top, .labels { position: fixed; pointer-events: none; user-select: none; }

.top {
  inset: var(--edge) var(--edge) auto;
  display: flex;
  justify-content: space-between;
  gap: 0.5rem 1rem;

  > div { display: grid; align-content: start; gap: 0.5rem; }
  > div:last-child { flex: 0 0 18rem; justify-items: end; }
}

.heading {
  text-shadow: 0 1px 2px rgb(0 20 45 / 0.8), 0 0 14px rgb(0 25 55 / 0.8);

  h1 { margin: 0; font-size: 1.6rem; font-weight: 500; }
  p { margin: 0.1rem 0 0; }
  .date { color: #ffe27a; font-weight: 600; font-variant-numeric: tabular-nums; }
}

.nutrients, .tag-card {
  width: 100%;
  padding: 0.55rem 0.8rem;
  border-radius: var(--radius);
  font-size: 0.78rem;
}

.nutrients {
  background: var(--glass);

  h2 { margin: 0; font: inherit; }
  .bar { display: flex; height: 6px; margin: 0.35rem 0; border-radius: 3px; overflow: hidden; }
  .bar span { background: var(--pool); }
  dl { display: grid; grid-template-columns: repeat(4, 1fr); gap: 0; margin: 0; }
  dt { color: var(--pool); font-size: inherit; }
  dd { margin: 0; font-variant-numeric: tabular-nums; }
}

.tag-card {
  /* The labels slide under the card, and would show through glass. */
  background: var(--solid-panel);

  h2 { margin: 0; font: 1rem var(--font-heading); }
  p { margin: 0; color: #c5dcec; }
  dl { display: block; margin: 0.35rem 0; }
  dl div { display: flex; justify-content: space-between; align-items: baseline; }
  dt, dd { margin: 0; color: inherit; font-size: inherit; font-variant-numeric: tabular-nums; }
  dt { margin-right: auto; }
  .home { color: #ffd83d; }
  .fond { margin-inline: 0.5em; color: #ffb3cf; font-size: 0.87em; white-space: nowrap; }
  .forgotten dd { color: #c5dcec; font-size: 0.87em; }
}

.pool-meadow { --pool: #6fe09a; }
.pool-fish { --pool: #ffd83d; }
.pool-coral { --pool: #ff8fb8; }
.pool-water { --pool: #6fd2ff; }

.labels {
  inset: 0;
  margin: 0;
  padding: 0;
  list-style: none;
  container-type: size;

  /* A label slides up to clear the toolbar, as far as its limit. */
  li {
    --floor: calc(100cqh - var(--tools-top) - 0.2rem);
    position: absolute;
    top: var(--top);
    translate: -50% clamp(var(--limit) - var(--top), var(--floor) - var(--top) - 100%, 0px);
    display: grid;
    margin: 0;
    padding: 0.15rem 0.55rem;
    border-radius: 8px;
    background: rgb(4 26 48 / 0.45);
    font-size: 0.7rem;
    line-height: 1.25;
    text-align: center;
    white-space: nowrap;
  }

  strong { font: 0.85rem var(--font-heading); }
  em { color: #ffab8f; }
}

.buttons {
  display: flex;
  gap: 0.15rem;
  width: fit-content;
  padding: 0.25rem;
  border-radius: 13px;
  background: var(--glass);
  pointer-events: auto;

  button { color: white; white-space: nowrap; }
  button:disabled { opacity: 0.45; }
  button[aria-pressed="true"] { background: #ffd83d; color: #1b1a08; }
}

/* The toolbar's size is settled here alone. --tools-top is how far above the window's foot it
   reaches, and the labels, the tag card and the messages each keep a gap above that. */
:root {
  --tools-margin: 0.6rem;
  --tools-padding: 0.25rem;
  --wide-tool-height: 2rem;
  --narrow-tool-height: 2.5rem;
  --finger-tool-height: 2.75rem;

  --wide-tools-top: calc(var(--tools-margin) + 2 * var(--tools-padding) + var(--wide-tool-height));
  --narrow-tools-top: calc(var(--tools-margin) + 2 * var(--tools-padding) + var(--narrow-tool-height));
  --tools-top: var(--wide-tools-top);
}

.tools {
  position: fixed;
  inset: auto 0 var(--tools-margin);
  margin: auto;
  padding: var(--tools-padding);

  button { height: var(--wide-tool-height); }
}

/* A finger's buttons are higher. The labels have no more room to rise in a low window, so the
   toolbar gives up its own padding and margin, and reaches no higher or wider than for a mouse. */
@media (pointer: coarse) {
  .tools { bottom: calc(var(--wide-tools-top) - var(--finger-tool-height)); padding: 0; border-radius: var(--radius); }
  .tools button { min-height: var(--finger-tool-height); font-size: var(--font-size); }
}

/* In a narrow window, each tool has its icon over its words. */
@media (max-width: 640px) {
  :root { --tools-top: var(--narrow-tools-top); }

  .tools button {
    flex-direction: column;
    gap: 0;
    height: auto;
    max-height: var(--narrow-tool-height);
    padding: 0.3rem min(0.6rem, 1.25vw);
    font-size: 0.72rem;
  }
}

dialog {
  width: min(42rem, 100% - 1rem);
  max-width: none;
  background: var(--solid-panel);
  --background: var(--solid-panel);
  --card: var(--solid-panel);
  --popover: var(--solid-panel);
  --row-background: var(--solid-panel);

  h2 { font-size: 1.5rem; font-weight: 500; outline: none; }
  &::backdrop { background: rgb(0 10 25 / 0.35); backdrop-filter: none; }
}

.guide {
  strong { color: #ffd83d; }
  dl.shortcuts { font-size: 0.85rem; }
}

.logbook {
  width: min(46rem, 100% - 1rem);

  figure { margin: 0 0 0.6rem; }
  /* The gray shows where there's no band, since the fish were at a cairn that's gone. */
  figure svg { display: block; width: 100%; height: 10rem; border-radius: 8px; background: #6b7885; }
  figcaption { display: flex; justify-content: space-between; font-size: 0.8rem; }
  .swatch { display: inline-block; width: 0.7em; height: 0.7em; margin-right: 0.6em; border-radius: 50%; }
  .choices { display: flex; flex-wrap: wrap; justify-content: space-between; gap: 0.5rem; outline: none; }
}

.toasts { --toasts-inset: var(--edge) 20rem auto auto; }
.toast { background: var(--solid-panel); }

/* They keep to the water beside the guide, which is 42rem wide. */
@media (min-width: 1151px) {
  main:has(.guide) .toasts { --toasts-inset: var(--edge) 0.6rem auto auto; max-width: calc(50vw - 22.2rem); }
}

@media (max-width: 1150px) {
  /* This clears the toolbar at its tallest. */
  .toasts { --toasts-inset: auto 0.6rem calc(var(--narrow-tools-top) + 0.4rem) auto; }

  /* Down there, they would cover the logbook's buttons. */
  main:has(.logbook) .toasts { --toasts-inset: 0 0.6rem auto auto; }
}

/* The logbook's columns close up, so that all seven fit. Only a sorted one has room for its arrow. */
@media (max-width: 760px) {
  .logbook {
    padding-inline: 0.5rem;

    /* The table reaches into the padding, and any farther would make the logbook scroll sideways. */
    .data-table { margin-inline: -0.5rem; }
    table { table-layout: auto; width: 100%; min-width: 0; font-size: 0.75rem; }
    th { width: auto; }
    th, td { padding-inline: 0.15rem; font-size: inherit; line-height: 1.1; white-space: normal; }
    .table-sort { margin: 0; padding: 0; gap: 0; font-size: inherit; }
    .table-sort span { white-space: normal; text-align: end; }
    th:not([aria-sort$="ending"]) svg { display: none; }
    .swatch { margin-right: 0.25em; }
  }
}

@media (max-width: 640px) {
  :root { --edge: 0.7rem; }
  .top { flex-direction: column; }
  .top > div:last-child { flex: none; }
  .heading h1 { font-size: 1.25rem; }
  .heading .caption { min-height: 2lh; font-size: 0.85rem; line-height: 1.25; }
  .nutrients { padding-block: 0.3rem; }
  .nutrients dl div { display: flex; gap: 0.3em; font-size: 0.7rem; }
  .books { position: absolute; top: 0; right: 0; }
  .books span { display: none; }
  .tag-card { position: fixed; inset: auto var(--edge) calc(var(--tools-top) + 1.2rem); width: auto; }
}

@media (max-height: 560px) {
  :root { --edge: 0.6rem; }
  .heading h1 { font-size: 1.1rem; }
  .labels li { padding-block: 0; font-size: 0.6rem; }
  .labels strong { font-size: 0.7rem; }

  /* There isn't room for both, so the card takes the nutrients' place while a fish is tagged. */
  .top:has(.tag-card) .nutrients { display: none; }
  .tag-card { font-size: 0.7rem; line-height: 1.25; }
  .tag-card dl { display: grid; grid-template-columns: auto auto; gap: 0 0.8rem; }
}

/* Each of the card's two columns has to hold a name and "forgotten by dawn". */
@media (max-height: 560px) and (min-width: 641px) {
  .top:has(.tag-card) > div:last-child { flex-basis: 22rem; }
}
