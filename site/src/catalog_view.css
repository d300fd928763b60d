.catalog { padding: 1rem; font-size: 0.875rem; }
.outcome[data-outcome="New"] { color: var(--new); font-weight: 600; }
.outcome[data-outcome="Undecided"] { color: var(--pending); }
.outcome[data-outcome="Not marked"] { color: var(--reference); }
.outcome[data-outcome="Unconfirmed"] { color: var(--muted-foreground); }

/* The table's own gray doesn't follow the page's tint. */
.catalog :global(tr) { --row-background: var(--card); }
.catalog :global(tbody tr:hover) { --row-background: var(--muted); }

/* This leaves room for the Volunteers column beside the review panel. */
@media (min-width: 75rem) {
  .catalog :global(:is(th, td) + :is(th, td)) { padding-inline: 0.4rem; }
  .catalog :global(.wrap) { min-width: 6rem; }
}
