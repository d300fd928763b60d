.summary {
  display: grid;
  grid-template-columns: repeat(6, 1fr);
  gap: 0.75rem 0;
  margin: 0;
}

.summary:has(.unconfirmed) { grid-template-columns: repeat(7, 1fr); }
.summary > div { padding: 0 1rem; border-left: 1px solid var(--border); }
dt, .note { color: var(--muted-foreground); font-size: 0.8rem; font-weight: 400; }
dd { margin: 0; }

.figure {
  font-size: 1.65rem;
  font-weight: 600;
  line-height: 1.2;
  font-variant-numeric: tabular-nums;
}

.new .figure { color: var(--new); }
.pending .figure { color: var(--pending); }

@media (max-width: 56rem) {
  .summary { grid-template-columns: repeat(3, 1fr); }
  .summary:has(.unconfirmed) { grid-template-columns: repeat(4, 1fr); }
  .summary > div { padding: 0 0.25rem 0 0.6rem; }
  .figure { font-size: 1.3rem; }
  dt, .note { font-size: 0.72rem; }
}
