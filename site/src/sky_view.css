.sky {
  position: relative;
  flex: 1;
  min-height: 20rem;
}

canvas {
  position: absolute;
  inset: 0;
  width: 100%;
  height: 100%;
  outline-offset: -2px;
  cursor: crosshair;
  touch-action: none;
}

.toolbar {
  display: flex;
  flex-wrap: wrap;
  align-items: center;
  gap: 0.5rem 1.25rem;
}

.toolbar label { margin: 0; font-size: 0.875rem; font-weight: 400; }

.showing {
  position: absolute;
  top: 1.75rem;
  left: 50%;
  translate: -50%;
  margin: 0;
  padding: 0.15rem 0.75rem;
  border-radius: 1rem;
  background: var(--popover);
  font-size: 0.85rem;
  font-weight: 600;
  letter-spacing: 0.12em;
  text-transform: uppercase;
  pointer-events: none;
}

.showing.marks { color: var(--mark); }
.showing.catalog { color: var(--reference); }

.legend {
  display: flex;
  flex-wrap: wrap;
  gap: 0.25rem 1.25rem;
  margin: 0;
  padding: 0.5rem 1rem;
  border-top: 1px solid var(--border);
  color: var(--muted-foreground);
  font-size: 0.8rem;
  list-style: none;
}

.legend li { display: flex; align-items: center; gap: 0.45rem; margin: 0; }
.ring, .frame { width: 0.85rem; height: 0.85rem; border: 1.5px solid; }
.ring { border-radius: 50%; color: var(--new); }
.ring.faint { border-style: dashed; color: rgb(160 175 230 / 0.6); }
.frame { border-radius: 3px; color: var(--pending); }
.legend .hint { margin-left: auto; }

@media (max-width: 56rem) {
  .legend { gap: 0.25rem 0.9rem; }
  .legend .hint { display: none; }
}
