details { margin: 0 1rem; padding: 0; border: 0; }
summary { padding: 0.25rem 0; color: var(--muted-foreground); font-size: 0.875rem; }

label {
  display: flex;
  align-items: center;
  gap: 0.5rem;
  margin: 0;
  padding: 0.2rem 0;
  font-size: 0.875rem;
}

label span { flex: 1; min-width: 0; overflow-wrap: anywhere; }
small { color: var(--muted-foreground); }
select { width: auto; }
