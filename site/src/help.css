.help { width: min(50rem, 100vw - 2rem); max-width: none; }
h2 { outline: none; }

.parts {
  display: grid;
  grid-template-columns: repeat(auto-fit, minmax(min(18rem, 100%), 1fr));
  gap: 2rem;
  margin-block: 1rem;
}

ol {
  display: grid;
  align-content: start;
  gap: 0.75rem;
  margin: 0;
  padding-left: 1.25rem;
  color: var(--muted-foreground);
}

strong { color: var(--foreground); }
