/* It goes under both buttons, and keeps room for a line, so that the deck doesn't jump. */
.answer { order: 2; display: grid; min-height: 1.25em; margin-top: 0.2rem; font-size: 0.8rem; line-height: 1.25; overflow-wrap: anywhere }
.answer p { grid-area: 1 / 1; margin: 0; color: var(--dim) }
.copied { color: var(--mint) }
#link { color: white; user-select: all; -webkit-user-select: all }

/* Where it's above the sea, it keeps room for the whole link, however long that is. */
@media (max-width: 60rem) {
  .answer { margin-bottom: -0.3rem }
  .answer::after { content: attr(data-longest); grid-area: 1 / 1; visibility: hidden }
}

@media (max-width: 60rem) and (min-width: 40rem) and (max-height: 30rem) {
  .answer { margin: 0 }
  .answer::after { content: none }
}
