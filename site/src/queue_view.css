header {
  display: grid;
  gap: 0.75rem;
  padding: 0.9rem 1rem;
  border-bottom: 1px solid var(--border);
}

h2 { margin: 0; font-size: 1.05rem; }
hgroup p { margin: 0; font-size: 0.85rem; }
progress { width: 100%; height: 0.3rem; }

.conclusion {
  margin: 0;
  padding: 0.75rem 1rem;
  border-radius: 0.5rem;
  background: rgb(94 230 160 / 0.1);
}

.conclusion strong { display: block; color: var(--new); font-size: 1.1rem; }

.queue { flex: 1; margin: 0; padding: 0.4rem; overflow-y: auto; list-style: none; }
.queue li { margin: 0; }

.queue button {
  display: flex;
  align-items: center;
  gap: 0.75rem;
  width: 100%;
  padding: 0.45rem 0.6rem;
  border-radius: 0.6rem;
  color: var(--muted-foreground);
  text-align: start;
}

.queue button:hover { background: rgb(255 255 255 / 0.05); }
.words { display: grid; flex: 1; min-width: 0; }
.words strong { color: var(--foreground); font-weight: 500; }
.words small { overflow: hidden; text-overflow: ellipsis; white-space: nowrap; }
.done { display: flex; align-items: center; gap: 0.25rem; color: var(--new); font-size: 0.8rem; }

@media (max-width: 56rem) {
  .queue { flex: none; max-height: 70dvh; }
}
