.volunteers {
  flex-flow: row wrap;
  grid-column: 1 / -1;
  align-items: center;
  margin-bottom: -1rem;
  padding-bottom: 1rem;
  border-bottom: 1px solid var(--border);
}

label { display: flex; align-items: center; gap: 0.75rem; margin: 0; }
input { width: 5rem; }
.repeats { flex-basis: 100%; }
