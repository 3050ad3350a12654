.chart {
  display: grid;
  gap: 0.75rem;
  margin: 0;
  padding: 1rem;
  border: 1px solid var(--border);
  border-radius: 0.75rem;
  background: var(--card);
}

figcaption { margin: 0; font-weight: 600; color: var(--foreground); }
svg { width: calc(100% - 5rem); height: 22rem; margin: 0.5rem 1rem 1.5rem 4rem; overflow: visible; }
text { fill: var(--muted-foreground); font-size: 0.78rem; }
.size-tick { text-anchor: middle; }
.cost-tick { text-anchor: end; }
.grid { stroke: var(--border); }
.timed, .beyond { stroke: var(--series); stroke-width: 2.5; stroke-linecap: round; }
.beyond { stroke-dasharray: 3 7; }
circle { fill: var(--series); stroke: var(--card); stroke-width: 1.5; }
