@import "stet/look";
@palette { color: #5fb4ff; gray: cool }

:root {
  --font-heading: "Iowan Old Style", Palatino, Georgia, serif;
  --forward: #5fd8f0;
  --backward: #c79bff;
  --damage: #ff8a3c;
  --rule: #222a40;
}

html, body, main { background: #070911; }

main {
  display: grid;
  grid-template: "stage header" auto "stage caption" auto "stage aside" 1fr "footer aside" auto / minmax(0, 1fr) 18rem;
  gap: 0.75rem 1.5rem;
  height: 100dvh;
  padding: 1rem 1.25rem;
}

main > aside { grid-area: aside; display: flex; flex-direction: column; gap: 0.5rem; min-height: 0; overflow-y: auto; padding: 0 4px; }
main > footer { grid-area: footer; display: flex; flex-wrap: wrap; gap: 0.75rem 1.1rem; align-items: center; justify-content: center; }
.trial-controls { flex-basis: 100%; display: flex; flex-wrap: wrap; gap: inherit; align-items: center; justify-content: center; }
h1 { grid-area: header; margin: 0; font-size: 1.55rem; font-weight: 400; }

/* The caption has room for its longest text, so that what's below it stays still. */
.caption { grid-area: caption; min-height: 5lh; margin: 0; font: 1.2rem/1.35 var(--font-heading); color: #f0dcaa; }

/* The canvas is as large as fits, and always has the box's shape. */
.stage { grid-area: stage; container-type: size; display: grid; place-items: center; }
.stage > * { grid-area: 1 / 1; }
canvas, .sight { width: min(100cqw, 160cqh); height: min(62.5cqw, 100cqh); }
canvas { touch-action: none; cursor: crosshair; box-shadow: 0 0 4rem #3a5cff1c; }

/* The crosshair shows where the keys are aiming. */
.sight { position: relative; pointer-events: none; visibility: hidden; }
canvas:focus-visible + .sight { visibility: visible; }
.crosshair { position: absolute; width: 1.25rem; height: 1.25rem; translate: -50% -50%; border: 2px solid white; border-radius: 50%; box-shadow: 0 0 0 2px black; }

@media (max-width: 56rem), (max-height: 30rem) {
  main { grid-template: "header" "stage" "caption" "footer" "aside" / minmax(0, 1fr); height: auto; padding: 0.75rem; }
  main > aside { gap: 1rem; }
  .caption { min-height: 3lh; font-size: 1.05rem; text-align: center; }
  .stage { width: 100%; aspect-ratio: 1.6; max-height: 80dvh; }
}
