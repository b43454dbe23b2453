.notice, #skipper { margin: 0; font-size: 0.9rem; line-height: 1.3; text-align: center }
.notice { color: var(--coral) }
#skipper { scroll-margin-bottom: 0.5rem; text-wrap: balance }

/* His name and price fit in a button of the usual height, so that nothing moves. */
button div { display: grid; line-height: 1.1 }
#price { color: var(--gold); font-size: 0.8rem }

/* It keeps room for two lines, so that the trace doesn't jump as he speaks. */
@media (max-width: 60rem) {
  #skipper { min-height: 2.6em }
}
