header { display: flex; align-items: center; gap: 0.25rem; padding: 0.6rem 0.5rem; }
hgroup { flex: 1; min-width: 0; }
h2 { margin: 0; font-size: 1.05rem; }

hgroup p, .place {
  margin: 0;
  color: var(--muted-foreground);
  font-size: 0.78rem;
  white-space: nowrap;
}

.body {
  display: flex;
  flex: 1;
  flex-direction: column;
  gap: 0.7rem;
  padding-bottom: 0.7rem;
  overflow-y: auto;
}

.explanation { margin: 0 1rem; color: var(--muted-foreground); font-size: 0.875rem; }
fieldset { display: grid; gap: 0.35rem; min-width: 0; margin: 0 1rem; padding: 0; border: 0; }

.choice {
  display: flex;
  align-items: center;
  gap: 0.7rem;
  margin: 0;
  padding: 0.4rem 0.7rem;
  border: 1px solid var(--border);
  border-radius: 0.6rem;
  cursor: pointer;
}

.choice:has(:checked) { border-color: var(--primary); background: rgb(111 140 255 / 0.12); }
.choice span { display: grid; min-width: 0; overflow-wrap: anywhere; }
.choice strong { font-size: 0.9rem; font-weight: 500; }
.choice small { font-size: 0.8rem; }

footer {
  display: flex;
  align-items: center;
  gap: 0.5rem;
  padding: 0.6rem 1rem;
  border-top: 1px solid var(--border);
}

footer .primary { min-width: 8rem; }
.standing { flex: 1; color: var(--muted-foreground); font-size: 0.85rem; }
.standing.pending { color: var(--pending); }
.standing.settled { color: var(--new); }
