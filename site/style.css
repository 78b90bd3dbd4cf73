@import "stet/look";

@palette { color: #f5b84a; gray: cool }

:root {
  --radius: 10px;
  --font-heading: "Iowan Old Style", "Palatino Linotype", Palatino, "Liberation Serif", serif;
  --ending-width: min(27rem, 48vw);
  --margin: clamp(0.5rem, 2vw, 1.25rem);

  /* The canvas has these colors too, in overlay/ink.stet. */
  --slate: rgb(16 22 34 / 0.78);
  --amber: #ffc55c;
  --ice: #a5d8f3;
  --faint: #c5cbd8;
}

body { overflow: hidden; background: #101622 }
main { position: fixed; inset: 0; background: #101622; color: #fbf7ee }
h1, h2 { font-family: var(--font-heading); font-weight: 400; letter-spacing: 0 }

.stage { position: absolute; inset: 0; cursor: grab; touch-action: none; user-select: none }
.stage:active { cursor: grabbing }
.stage canvas { position: absolute; width: 100%; height: 100% }
.ended .stage { right: var(--ending-width) }

@media (orientation: portrait) {
  .ended .stage { inset: 0 0 55% }
}

dialog h2 { font-size: 1.5rem }
.loading { position: absolute; inset: 0; display: grid; place-content: center; color: var(--faint) }
#needs { display: grid; place-content: center; min-height: 100dvh; margin: 0; padding: 1.5rem; color: #fbf7ee; font-size: 1.2rem; text-align: center }
.toasts { --toasts-inset: 7.5rem var(--margin) auto auto }

/* A notice that's left over from before mustn't cover what the level is reading, or a peak. */
@media (any-pointer: coarse), (max-width: 52rem) {
  :is(.sighting, .ended) .toasts { visibility: hidden }
}

.controls {
  position: absolute;
  inset: auto var(--margin) var(--margin);
  display: grid;
  justify-items: center;
  gap: 0.5rem;
  pointer-events: none;
}

main:has(.welcome) :is(.controls, .dial) { opacity: 0 }
.controls button { pointer-events: auto }

.ended :is(tr, th) { --row-background: #101622; background: #101622 }
.ended td { height: auto; padding-block: 0.4rem }

/* The table sets its own least width inline, and that's too wide for a phone. */
.ended table { min-width: 0 !important; table-layout: auto }
.ended :is(td, th) { padding-inline: 0 }

/* Four columns don't fit the notebook, so the way goes on a line of its own in each row. */
.tops table { display: block; min-width: 0 !important }
.tops :is(thead, tbody) { display: block }
.tops tr { display: grid; grid-template-columns: minmax(0, 1fr) 7.8em 4.3em; gap: 0 0.5rem; height: auto; padding-block: 0.5rem; border-bottom: 1px solid rgb(255 255 255 / 0.12) }
.tops :is(td, th) { width: auto; height: auto; padding: 0; border: 0; background: none; box-shadow: none; overflow: visible; white-space: normal; overflow-wrap: anywhere }
.tops td:first-child { font-weight: 600 }
.tops td:last-child { grid-column: 1 / -1 }
.tops th:last-child { position: absolute; width: 1px; height: 1px; overflow: hidden; clip-path: inset(50%) }
