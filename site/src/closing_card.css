.ending { display: grid; gap: 0.5rem; padding: 0.8rem; border-radius: 10px; background: var(--plate); text-align: center }
.ending h3 { margin: 0; font-family: var(--font-heading); font-size: 1.45rem; font-weight: 500; outline: none }
.ending p { margin: 0; font-size: 0.92rem; line-height: 1.35 }
.ending .fact { color: var(--dim) }
.ending button { width: 100%; min-height: 2.8rem; margin-top: 0.3rem; font-size: 1.05rem; font-weight: 600 }

.portrait { position: relative; height: 7.5rem; border-radius: 6px; background: radial-gradient(#17395e, #080d20 80%) }

.stars { display: flex; justify-content: center; gap: 0.3rem; color: #4a5788 }
.stars :global(svg) { width: 1.7rem; height: 1.7rem }
.earned :global(svg) { color: var(--gold); fill: var(--gold) }
