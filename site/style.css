@import "stet/look";

@palette { color: #27457f; gray: warm }

:root {
  color-scheme: light;
  --font-heading: "Iowan Old Style", "Palatino Linotype", Palatino, Georgia, "Liberation Serif", serif;
  --paper: #f6f2e8;
  --indigo: #1b2c57;
}

body { margin: 0; background: var(--paper) }

.workshop {
  display: grid;
  grid-template: "stage title" auto "stage panel" minmax(0, 1fr) / minmax(0, 1fr) 23rem;
  height: 100dvh;
}

.workshop > header { grid-area: title; padding: 1.25rem 1.5rem 0 }
h1 { margin: 0; font-size: 1.85rem; font-weight: 500; color: var(--indigo) }

.stage { grid-area: stage; position: relative; background: #3d2b1e }

.stage > canvas {
  position: absolute;
  inset: 0;
  width: 100%;
  height: 100%;
  touch-action: none;
}
