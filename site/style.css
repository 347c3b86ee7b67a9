@import "stet/look";

@palette { color: #27457f; gray: warm }

:root {
  color-scheme: light;
  --font-heading: "Iowan Old Style", "Palatino Linotype", Palatino, Georgia, "Liberation Serif", serif;
  --paper: #f6f2e8;
  --indigo: #1b2c57;
  --margin: 1.5rem;
}

body { margin: 0; background: var(--paper) }

.workshop {
  display: grid;
  grid-template: "stage title" auto "stage panel" minmax(0, 1fr) / minmax(15rem, 1fr) minmax(0, 23rem);
  height: 100dvh;
  background: var(--paper);
}

.workshop > header { grid-area: title; padding: 1.25rem var(--margin) 0 }
h1 { margin: 0; font-size: 1.85rem; font-weight: 500; color: var(--indigo) }

.stage { grid-area: stage; position: relative; container-type: size; background: #3d2b1e }

.stage > canvas {
  position: absolute;
  inset: 0;
  width: 100%;
  height: 100%;
  touch-action: none;
  cursor: grab;
  outline-offset: -3px;
}

.stage > canvas:active { cursor: grabbing }

.key-hand {
  position: absolute;
  width: 1.75rem;
  aspect-ratio: 1;
  translate: -50% -50%;
  border: 3px solid #d65f45;
  border-radius: 50%;
  box-shadow: 0 0 0 2px white;
  pointer-events: none;
}

.key-hand.closed { background: #d65f45 }
.stage > canvas:not(:focus-visible) ~ :is(.key-hand, #key-help) { display: none }

.workshop > header p { margin: 0.25rem 0 0; color: var(--muted-foreground) }

.hint, #key-help {
  position: absolute;
  inset: auto 1rem 1rem;
  width: fit-content;
  margin: 0 auto;
  padding: 0.5rem 1.1rem;
  border-radius: 1.25rem;
  background: rgb(14 18 36 / 0.78);
  color: var(--paper);
  font-size: 1rem;
  text-align: center;
  pointer-events: none;
}

#key-help { inset: 3.5rem 1rem auto }

/* On a small stage, the keys' help would cover the cloth's middle. */
@container (max-width: 19rem) or (max-height: 22rem) {
  #key-help { inset: 2.5rem 0.5rem auto; padding: 0.3rem 0.8rem; font-size: 0.8rem }
}

.panel {
  grid-area: panel;
  display: flex;
  flex-direction: column;
  gap: 0.9rem;
  padding: 1rem var(--margin) 0;
  overflow-y: auto;
}

.panel > * { flex: none }
.panel p { margin: 0 }
.panel fieldset { display: block; margin: 0; padding: 0; border: 0 }

.panel legend {
  margin-bottom: 0.4rem;
  padding: 0;
  font-size: 0.75rem;
  font-weight: 600;
  letter-spacing: 0.07em;
  text-transform: uppercase;
  color: var(--muted-foreground);
}

.tools { display: grid; grid-template-columns: repeat(5, 1fr); gap: 0.35rem }

.tile {
  display: grid;
  justify-items: center;
  justify-content: center;
  gap: 0.25rem;
  padding: 0.5rem 0 0.35rem;
  border-radius: 0.6rem;
  background: #ebe5d5;
  color: var(--indigo);
  font-size: 0.78rem;
}

.tile svg { width: 1.3rem; height: 1.3rem }
.tile:hover { background: #e0d8c3 }
.tile[aria-pressed="true"] { background: var(--indigo); color: var(--paper) }
.tally { color: var(--muted-foreground) }

.waterline { display: flex; flex-wrap: wrap; align-items: center; gap: 0.3rem 0.6rem }
.waterline .tile { display: flex; align-items: center; gap: 0.4rem; padding: 0.45rem 0.7rem }
.waterline > div { display: flex; flex: auto; align-items: center; justify-content: space-between }
.waterline p { color: var(--muted-foreground) }

h2 { font: 500 1.45rem var(--font-heading); color: var(--indigo) }
.panel h2 { margin: 0.25rem 0 -0.4rem }

/* The next step stays in view, however short the window is. */
.panel > footer {
  position: sticky;
  bottom: 0;
  display: flex;
  flex-wrap: wrap;
  gap: 0.5rem;
  margin: auto calc(-1 * var(--margin)) 0;
  padding: 0.5rem var(--margin) var(--margin);
  background: var(--paper);
}

.panel > button, .turning button, .panel > footer button:not(.primary), .shelf li button:not(.ghost) { background: #e6dfcc }
.panel > footer button { flex: 1 1 8rem; min-height: 2.75rem; font-size: 0.95rem }

.turning { display: flex; align-items: center; gap: 0.75rem }
.turning .gauge { flex: 1 }
.gauge p { display: flex; justify-content: space-between; font-variant-numeric: tabular-nums }
.gauge progress { width: 100%; accent-color: var(--primary) }
.gauge.green progress::-webkit-progress-value { background: #93a52c }
.gauge.green progress::-moz-progress-bar { background: #93a52c }

.swatch { display: block; width: 100%; aspect-ratio: 1; border-radius: 0.3rem; box-shadow: 0 1px 4px rgb(30 25 10 / 0.3) }

.samples { display: grid; grid-template-columns: repeat(4, 1fr); gap: 0.5rem 0.6rem }
.sample { display: grid; grid-template-columns: 100%; gap: 0.2rem; padding: 0; font-size: 0.78rem; text-align: center; color: var(--indigo) }
.sample .swatch { transition: rotate 0.15s, scale 0.15s }
.sample:hover .swatch { rotate: -2deg; scale: 1.04 }

.panel > .peek { flex: 0 1 20rem; min-height: 6rem; container-type: size }
.peek .swatch { width: 100cqmin }

.shades { display: grid; grid-template-columns: repeat(5, 1fr); gap: 0.5rem; margin: 0.25rem 0 0; padding: 0; list-style: none }
.shades li { margin: 0; font-size: 0.78rem; text-align: center; color: var(--muted-foreground) }
.shades div { height: clamp(2rem, 9dvh, 5rem); margin-bottom: 0.35rem; border-radius: 0.3rem }
.shades [aria-current="true"] { font-weight: 700; color: var(--indigo) }
.shades [aria-current="true"] div { outline: 2px solid #d65f45; outline-offset: 2px }

.cloth-buttons { position: absolute; inset: 0.75rem 0.75rem auto; display: flex; justify-content: space-between; pointer-events: none }
.cloth-buttons button { border-radius: 1.25rem; background: rgb(14 18 36 / 0.7); color: var(--paper); pointer-events: auto }
.cloth-buttons button:hover { background: var(--indigo) }

dialog.shelf { width: min(46rem, 94vw); max-width: none; background: var(--paper) }
.shelf ul { display: grid; grid-template-columns: repeat(auto-fill, minmax(12.5rem, 1fr)); gap: 1.25rem; margin: 0; padding: 0 }
.shelf li { display: flex; flex-wrap: wrap; align-items: center; align-content: start; gap: 0.5rem 0.25rem; margin: 0 }
.shelf li p { margin: 0 auto 0 0; color: var(--muted-foreground) }

/*
  There are three layouts. A window gets the first of these that fits it.

  Stacked   The cloth is above the panel, with compact spacing. It's for a window that's under
            35rem wide, or that's upright and at most 46rem wide.
  Compact   The cloth is beside the panel, with less spacing and fewer words. It's for a window
            that's at most 42rem wide, or at most 32rem high.
  Roomy     The cloth is beside the panel, as the rules above have it. It's for any other window.

  In src/app.tests, `window_sizes` and the test of each window's layout try both sides of the
  limits below, at 16 pixels to the rem. If you move a limit, move those sizes with it.
*/

/* Any window that isn't roomy. */
@media (width <= 42rem), (height <= 32rem), ((width <= 46rem) and (orientation: portrait)) {
  h1 { font-size: 1.35rem }
  .workshop > header p { display: none }
  .panel { gap: 0.45rem; padding-top: 0.6rem }
  .panel:has(.samples) { gap: 0.3rem; padding-top: 0.4rem }
  .panel legend { margin-bottom: 0.2rem }
  .panel h2 { margin: 0 }
  .panel .lore { display: none }
  .tile { gap: 0.1rem; padding: 0.35rem 0 0.2rem }
  .waterline .tile { padding-block: 0.3rem }
  .panel .row .small { min-height: 1.6rem; padding-block: 0 }
  .panel > footer { padding-block: 0.3rem 0.6rem }
  .hint { inset: auto 0.5rem 0.4rem; padding: 0.3rem 0.8rem; font-size: 0.8rem }
  .cloth-buttons { inset: 0.4rem 0.4rem auto }
  .cloth-buttons button { min-height: 1.9rem; font-size: 0.8rem }

  /* Of those, the ones that are stacked. */
  @media (width < 35rem), (orientation: portrait) {
    :root { --margin: 0.85rem }

    .workshop { grid-template: "title" auto "stage" clamp(12rem, 48dvh, 104vw) "panel" minmax(0, 1fr) / 100% }
    .workshop > header { padding-block: 0.5rem }
    .samples { gap: 0.3rem 0 }
    .sample { justify-items: center; font-size: 0.66rem }
    .sample .swatch { width: 10vw }

    /* The samples go in one row, if it fits beside a scroll bar. */
    @media (width >= 22rem) {
      .samples { display: flex; justify-content: space-between }
    }

    /* The panel has too little height to scroll in, so the whole page does. */
    @media (height <= 25rem) {
      .workshop { height: auto; min-height: 100dvh }
      .panel > footer { position: static }
      .panel > .peek { flex-basis: 12rem }
    }
  }
}
