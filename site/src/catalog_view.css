.catalog { padding: 1rem; font-size: 0.875rem; }
.outcome[data-outcome="New"] { color: var(--new); font-weight: 600; }
.outcome[data-outcome="Undecided"] { color: var(--pending); }
.outcome[data-outcome="Not marked"] { color: var(--reference); }
