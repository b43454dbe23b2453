.bench {
  grid-area: bench;
  display: flex;
  flex-direction: column;
  gap: 0.7rem;
  padding: 0.8rem 1.1rem 1rem;
  overflow-y: auto;
}

.stores { display: grid; gap: 0.3rem; margin: 0 }
.stores > div { display: grid; grid-template-columns: 3.4rem 1fr auto; align-items: center; gap: 0.4rem }
.stores dt, .stores dd { margin: 0; color: inherit; font-size: 0.9rem; font-weight: 400 }
.stores .left { color: var(--dim); font-variant-numeric: tabular-nums }

.pips { display: flex; flex-wrap: wrap; gap: 3px }
.pods i { width: 13px; height: 17px; margin-right: 2px; border-radius: 7px; background: linear-gradient(#d6f4ff 45%, #ff9f43 0) }
.iron i { width: 9px; height: 12px; background: #9aa8c7; clip-path: polygon(22% 0, 78% 0, 100% 100%, 0 100%) }
.pips .spent { opacity: 0.18 }

.controls { display: grid; gap: 0.55rem; padding: 0.7rem 0.8rem; border-radius: 10px; background: var(--plate) }

.setting { display: flex; flex-wrap: wrap; justify-content: space-between; gap: 0.25rem; font-size: 0.9rem; font-weight: 400 }
.setting b { font-weight: 600; font-variant-numeric: tabular-nums }
.setting > :last-child { width: 100%; margin: 0 }

.pieces { display: flex; gap: 0.25rem }
.pieces label { position: relative; flex: 1; display: flex; align-items: center; justify-content: center; height: 2.1rem; border-radius: 6px; background: var(--seam) }
.pieces input { position: absolute; inset: 0; width: 100%; height: 100%; margin: 0; opacity: 0; cursor: pointer }
.pieces label:has(:checked) { background: var(--gold); color: var(--hull); font-weight: 700 }
.pieces label:has(:disabled) { opacity: 0.3 }
.pieces label:has(:focus-visible) { outline: 2px solid white; outline-offset: 1px }

/* It keeps room for two lines, so that the controls below don't jump as a slider moves. */
#forecast { min-height: 2.6em; margin: 0; font-size: 0.9rem; line-height: 1.3 }
#forecast span { display: block }
.rest { color: var(--gold) }
.limit { color: var(--coral) }

.throw { display: grid; grid-template-columns: 1fr auto; gap: 0.5rem }
.throw button { min-height: 2.8rem }
#throw { font-size: 1.05rem; font-weight: 600 }
/* If it shrank when pressed, as the look has it, a press at its very edge would slip off. */
#throw:active { scale: none }
.throw [aria-pressed] { background: var(--plate) }
.throw [aria-pressed="true"] { box-shadow: inset 0 0 0 2px var(--gold); color: var(--gold) }

.extras { display: flex; justify-content: center; gap: 0.3rem }
.extras button { padding-block: 0; color: var(--dim) }

@media (max-height: 45rem) {
  .bench { gap: 0.45rem; padding-block: 0.5rem 0.3rem }
  .controls { gap: 0.2rem; padding-block: 0.45rem }
}

/* The two sets of controls go side by side, so that they fit on a screen with the sea. */
@media (max-width: 60rem) {
  .bench { display: grid; grid-template-columns: 3fr 2fr; gap: 0.5rem; padding: 0.6rem 0.8rem }
  .bench > :global(*) { grid-column: 1 / -1 }
  .bench > .controls { grid-column: auto; align-content: space-between; min-width: 0; gap: 0.2rem; padding: 0.5rem 0.6rem }
  .setting, #forecast { font-size: 0.85rem }
  .pieces { gap: 2px }
}

@media (max-width: 60rem) and (min-width: 40rem) and (max-height: 30rem) {
  .bench { gap: 0.35rem; padding-block: 0.3rem; overflow: visible }
  .stores { grid-template-columns: auto auto; column-gap: 1rem }
  .stores > div { grid-template-columns: auto 1fr auto }
  .bench > .controls { gap: 0; padding-block: 0.3rem }

  /* However long the briefing and however low the window, the button is in sight with the sea. */
  .throw { position: sticky; bottom: 0; padding-bottom: 0.2rem; background: var(--hull) }
  .throw button { min-height: 2.4rem }
}
