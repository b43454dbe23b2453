@import "stet/look";

@palette { color: #ffc857; gray: cool }

:root {
  --font-heading: "Iowan Old Style", "Palatino Linotype", Palatino, Georgia, serif;
  --font-size: 15px;
  --hull: #0a1024;
  --plate: #151e3a;
  --seam: #26315a;
  --dim: #a3b1d1;
  --gold: #ffc857;
  --coral: #ff7a70;
  --mint: #7ff0c4;
}

body, .game { background: var(--hull) }

.game {
  display: grid;
  grid-template-rows: auto minmax(0, 1fr);
  height: 100dvh;
  min-height: 45rem;
}

.game > header {
  display: flex;
  flex-wrap: wrap;
  align-items: center;
  gap: 0.5rem 1rem;
  padding: 0.5rem 1.1rem;
  border-bottom: 1px solid var(--seam);
}

h1, h2 { font-family: var(--font-heading) }
h1 { margin: 0 auto 0 0; font-size: 1.45rem; font-weight: 500 }
h1 em { color: var(--coral) }

main {
  display: grid;
  grid-template:
    "briefing sea sea trace" auto
    "bench sea sea trace" minmax(0, 1fr)
    "bench report report report" auto
    "bench log time time" auto
    / 20.5rem minmax(0, 1fr) 3.5rem clamp(13rem, 19vw, 22rem);
}

.briefing { grid-area: briefing; display: flex; flex-wrap: wrap; column-gap: 0.4rem; padding: 0.9rem 1.1rem 0 }
.briefing > :not(button) { width: 100% }
.briefing small { color: var(--dim); font-size: 0.75rem; line-height: 1.4rem; letter-spacing: 0.08em; text-transform: uppercase }
.briefing h2 { margin: 0 0 0.25rem; font-size: 1.5rem; font-weight: 500 }
.briefing > p { margin: 0; color: var(--dim); font-size: 0.92rem; line-height: 1.4 }
.briefing button { margin-top: 0.5rem; padding-inline: 0.5rem; background: var(--plate) }

/* The line that answers a copy is most of the gap above the deck. */
@media (width > 60rem) {
  .briefing:has(.answer) ~ .bench { padding-top: 0.2rem }
}

/* The closing card has this button too. It keeps its room here, so that the sea doesn't jump. */
.briefing .won { visibility: hidden }

dialog, .floating-panel { border-color: var(--seam); background: var(--plate) }

/* A tooltip never takes a click that's meant for the control under it. */
.floating-panel { pointer-events: none }

.tools { display: flex }
.tools button { background: none; box-shadow: none; color: var(--dim) }
.tools button:hover { color: white }

.nights { display: flex; gap: 0.3rem }
.nights button { flex-direction: column; gap: 0; width: 2.5rem; height: 2.4rem; padding: 0; background: var(--plate); line-height: 1.1 }
.nights small { color: var(--gold); font-size: 0.6rem; line-height: 1 }
.nights [aria-current="step"] { box-shadow: inset 0 0 0 2px var(--gold) }

/* A canvas takes its size from its box, and never the other way round. */
canvas { position: absolute; inset: 0; width: 100%; height: 100% }

/* On a phone or an upright tablet, everything goes in one column that scrolls. */
@media (max-width: 60rem) {
  .game { display: block; height: auto }
  .game > header { gap: 0.3rem; padding: 0.4rem 0.8rem 0.5rem }
  .nights { order: 1; width: 100%; gap: 0.2rem }
  .nights button { flex: 1; width: auto; min-width: 0 }
  main { grid-template: "briefing" "sea" "report" "time" "readings" "bench" "log" "prompt" "trace" / minmax(0, 1fr) }
  .briefing { padding: 0.6rem 0.8rem }
  .briefing small { display: none }
  .briefing h2 { font-size: 1.25rem }
}

/* On a phone that's on its side, that column scrolls beside the sea, which stays in sight. */
@media (max-width: 60rem) and (min-width: 40rem) and (max-height: 30rem) {
  .game { --header: 2.75rem }
  .game > header { flex-wrap: nowrap; gap: 0.6rem; height: var(--header); padding-block: 0 }
  h1 { font-size: 1.1rem; white-space: nowrap }
  .nights { order: 0; flex: 0 1 24rem }
  .nights button { height: 2.1rem }

  main {
    grid-template:
      "briefing sea" "time sea" "readings sea" "bench sea" "log sea" "prompt sea" "trace sea"
      / minmax(0, 1fr) minmax(0, 1fr);
  }

  .briefing { align-items: center; padding: 0.3rem 0.8rem 0 }
  .briefing > h2 { flex: 1 0 auto; width: auto; margin: 0; font-size: 1.1rem }
  .briefing > p { order: 1; font-size: 0.8rem; line-height: 1.25 }
  .briefing button { margin: 0; font-size: 0.8rem }
}
