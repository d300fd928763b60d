header {
  display: flex;
  flex-wrap: wrap;
  align-items: center;
  justify-content: space-between;
  gap: 0.5rem 1.5rem;
  min-height: 3.3rem;
  padding: 0.4rem 1rem;
  border-bottom: 1px solid var(--border);
}

header :global([role=tablist]) { margin: 0; border: 0; box-shadow: none; }

.sheet {
  display: flex;
  flex: 1;
  flex-direction: column;
  min-height: 0;
  margin: 0;
  padding: 0;
  overflow-y: auto;
}

.checks {
  display: grid;
  grid-template-columns: repeat(auto-fit, minmax(min(19rem, 100%), 1fr));
  gap: 2rem;
  padding: 1.25rem;
}
