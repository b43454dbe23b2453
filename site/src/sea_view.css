.sea { grid-area: sea; position: relative }

.report {
  position: absolute;
  inset: auto 2rem 1rem;
  width: fit-content;
  max-width: 32rem;
  margin: 0 auto;
  padding: 0.55rem 1rem;
  border: 1px solid var(--seam);
  border-radius: 10px;
  background: rgb(10 16 36 / 0.88);
  line-height: 1.35;
  text-align: center;
  pointer-events: none;
}

.report:empty { opacity: 0 }

/* A finger can scroll the page from the sea, except when it would be aiming. */
.ready { cursor: crosshair; touch-action: none }

@media (max-width: 60rem) {
  .sea { height: max(50svh, 19rem) }
  .report { inset: auto 0.5rem 0.3rem; padding: 0.3rem 0.6rem; font-size: 0.85rem }
}
