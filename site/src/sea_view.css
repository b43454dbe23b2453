.sea-and-report { display: contents }
.sea { grid-area: sea; position: relative }

/* It always keeps room for the longest report, so that the sea doesn't jump. */
.report {
  --lines: 2;
  grid-area: report;
  display: grid;
  align-content: center;
  min-height: calc(var(--lines) * 1.3em + 0.6rem);
  margin: 0;
  padding: 0 1rem;
  background: var(--plate);
  line-height: 1.3;
  text-align: center;
}

.report strong { color: var(--coral); font-weight: 600 }

.ready { cursor: crosshair }

/* A finger scrolls and zooms the page from anywhere on the sea but here. It stays whole at an edge. */
#handle {
  position: absolute;
  left: clamp(var(--radius), var(--across), 100% - var(--radius));
  width: calc(2 * var(--radius));
  height: calc(2 * var(--radius));
  translate: -50% -50%;
  border: 2px solid white;
  border-radius: 50%;
  background: rgb(255 255 255 / 0.16);
  touch-action: none;
}

@media (max-width: 72rem) {
  .report { --lines: 3 }
}

@media (max-width: 60rem) {
  .sea { height: max(50svh, 19rem) }
  .report { padding: 0 0.5rem; font-size: 0.85rem }
}

@media (max-width: 36rem) {
  .report { --lines: 4 }
}

@media (max-width: 23.5rem) {
  .report { font-size: 0.75rem }
}

@media (max-width: 60rem) and (min-width: 40rem) and (max-height: 30rem) {
  .sea-and-report {
    grid-area: sea;
    position: sticky;
    top: 0;
    display: grid;
    grid-template: "sea" minmax(0, 1fr) "report" auto / minmax(0, 1fr);
    height: calc(100svh - var(--header));
  }

  .sea { height: auto }
  .report { --lines: 4; min-height: calc(var(--lines) * 1.2em + 0.2rem); font-size: 0.75rem; line-height: 1.2 }
}
