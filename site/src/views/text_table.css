/* The cells are short, so they may be as narrow as they need to be to fit their panel. */
.text-table :global(:is(th, td)) { min-width: 0; height: auto; padding-block: .45rem; font-size: .84rem }
.text-table :global(:is(table, tr, th, td)) { background: var(--card) }

@media (width < 30rem) {
  .text-table :global(:is(th, td)) { padding-inline: .2rem; font-size: .74rem }
}
