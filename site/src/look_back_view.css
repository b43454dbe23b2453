.look-back, .prompt { grid-area: time; margin: 0; padding: 0.45rem 0.8rem; border-left: 1px solid var(--seam); font-size: 0.85rem }
.prompt { display: grid; align-content: center; color: var(--dim); text-align: center }

.look-back { display: grid; align-content: start; gap: 0.3rem }
.look-back label { display: flex; flex-wrap: wrap; justify-content: space-between; gap: 0.1rem; font-size: inherit; font-weight: 400 }
.look-back b { font-weight: 600; font-variant-numeric: tabular-nums }
.look-back input { width: 100%; margin: 0 }

.buttons { display: flex; gap: 0.4rem }
.buttons button { flex: 1; min-height: 2rem; padding-inline: 0.3rem; background: var(--plate); font-size: inherit; white-space: nowrap }

/* It keeps room for its line, so that nothing jumps. */
#refusal { min-height: 1.3em; margin: 0; color: var(--coral); line-height: 1.3; text-align: center }

@media (max-width: 60rem) {
  .look-back, .prompt { border-left: none }
  .look-back { padding-bottom: 0 }
  .buttons button { min-height: 2.4rem }
  .prompt { grid-area: prompt }
}
