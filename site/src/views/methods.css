.methods {
  display: grid;
  grid-template-columns: minmax(0, 2fr) minmax(0, 3fr);
  gap: 1rem;
  align-items: start;
}

.method {
  display: grid;
  flex: 1;
  grid-template-columns: minmax(0, 1fr) auto;
  gap: 0.1rem 0.5rem;
  align-items: center;
}

h3 { margin: 0; font-size: 1.05rem; overflow-wrap: anywhere; }

h3::before {
  content: "";
  display: inline-block;
  width: 0.7em;
  height: 0.7em;
  margin-inline-end: 0.5em;
  border-radius: 50%;
  background: var(--series);
}

.method p { grid-column: 1 / -1; margin: 0; color: var(--muted-foreground); }

@media (max-width: 52rem) { .methods { grid-template-columns: minmax(0, 1fr); } }
