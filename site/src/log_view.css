/* Its size is set, and the rows scroll inside it, so nothing jumps as they come. */
.log { grid-area: log; min-width: 0; height: 8rem }
.log :global(.data-table) { height: 100%; margin: 0; padding: 0; overflow: auto; font-size: 0.85rem }
.log :global(:is(th, td)) { height: 1.6rem; padding: 0.1rem 0.5rem; border-color: var(--seam); font-size: inherit; line-height: 1.2; white-space: nowrap }
.log :global(tr) { --row-background: var(--hull) }
.log :global(th) { background: var(--hull); color: var(--dim); font-size: 0.75rem }
.log :global(td:last-child) { white-space: normal }
.log :global(tr:has(.row-link[aria-disabled="false"]:not([aria-current])):hover) { --row-background: var(--plate) }
.log :global(tr:has(.row-link[aria-current])) { --row-background: var(--seam) }
.row-link { color: var(--gold); font-weight: 600 }

@media (min-height: 56rem), (max-width: 60rem) {
  .log { height: 12rem }
}

@media (max-width: 72rem) {
  .log :global(.data-table) { font-size: 0.78rem }
  .log :global(:is(th, td)) { padding-inline: 0.25rem }
}

@media (max-width: 60rem) {
  .log { border-top: 1px solid var(--seam) }
  .log :global(td) { height: 2.2rem }
}
