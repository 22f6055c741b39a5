.outcome, .settlement { font-variant-numeric: lining-nums }
.outcome { margin: 0; color: var(--gold); font-size: 1.2rem; font-style: italic; overflow-wrap: anywhere }
/* While it's empty it takes no row, but stays where a screen reader will hear it change. */
.outcome:empty { position: absolute }
.muted { margin: 2px 0 8px; font-size: 0.9rem }
strong { margin-inline: -5px; padding: 1px 5px; border-radius: 3px; background: var(--gold); color: var(--night) }
.settlement :global(tr > :last-child) { padding-inline-end: 6px }

/* Long names wrap, or the pinned column could leave no room on a phone for the amounts. */
.settlement :global(:is(th, td:first-child)) { max-width: 7.5em; white-space: normal; overflow-wrap: break-word }

@media (max-width: 600px) {
  .settlement :global(tr > :not(:first-child)) { padding-inline: 8px }
}
