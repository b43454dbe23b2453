.help { display: grid; gap: 0.8rem; line-height: 1.4 }
.help h2 { margin: 0; font-size: 1.6rem; font-weight: 500; outline: none }
.help ol { display: grid; gap: 0.5rem; margin: 0; padding-left: 1.3rem }
.help li, .help p { margin: 0 }

.gold { color: var(--gold) }
.coral { color: var(--coral) }
.mint { color: var(--mint) }
