.loading { width: min(46rem, 100vw - 2rem); max-width: none; }
.slots { display: grid; grid-template-columns: repeat(auto-fit, minmax(15rem, 1fr)); gap: 1rem; }

.slot {
  display: flex;
  flex-direction: column;
  gap: 0.75rem;
  padding: 1rem;
  border: 1px dashed var(--input);
  border-radius: 0.75rem;
}

.slot.dropping { border-color: var(--primary); background: var(--muted); }
h3 { display: flex; align-items: center; gap: 0.5rem; margin: 0; font-size: 1rem; }
.state { flex: 1; min-height: 2.5rem; margin: 0; overflow-wrap: anywhere; }
.link { font-size: 0.8rem; white-space: normal; }
