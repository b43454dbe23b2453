.trace { grid-area: trace; position: relative; border-left: 1px solid var(--seam) }

.paper { position: absolute; inset: 0 }
.paper p { position: absolute; inset: 77% 1rem auto 3.6rem; margin: 0; color: var(--dim); font-size: 0.9rem; text-align: center }

/* The figures sit level with the sky, where the trace has nothing to show. */
.readings {
  position: absolute;
  inset: 0 0 auto;
  display: grid;
  grid-template-columns: 1fr 1fr;
  align-content: center;
  gap: 0.25rem 0.5rem;
  height: 14%;
  margin: 0;
  padding: 0 0.9rem;
  line-height: 1.15;
}

.readings dt { color: var(--dim); font-size: 0.75rem; font-weight: 400 }
.readings dd { margin: 0; font-weight: 600; font-variant-numeric: tabular-nums; white-space: nowrap }
.sinking dd { color: #c9a7ff }
.rising dd { color: #8fe3ff }

@media (max-height: 50rem) {
  .readings { row-gap: 0; line-height: 1.1 }
}

@media (max-width: 60rem) {
  .trace { display: contents }
  .paper { grid-area: trace; position: relative; height: 24rem; border-top: 1px solid var(--seam) }
  .readings { grid-area: trace; position: relative; grid-template-columns: repeat(4, 1fr); height: 3.4rem }

  /* The trace is a long way down, so the figures come up to join the sea and the time slider. */
  .looking-back .readings { grid-area: readings; height: 2.8rem; border-bottom: 1px solid var(--seam) }
}
