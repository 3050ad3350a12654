.budget {
  display: flex;
  flex-wrap: wrap;
  gap: 0.9rem 2rem;
  align-items: end;
  justify-content: space-between;
}

header, .bar { flex-basis: 100%; }
header button { background: #ffffff1f; }
header button:hover { background: #ffffff33; }

header {
  display: flex;
  flex-wrap: wrap;
  gap: 0.75rem;
  align-items: end;
  justify-content: space-between;
}

h2 { margin: 0; font-size: clamp(2rem, 6vw, 2.75rem); line-height: 1.1; letter-spacing: -0.02em; }
h2 span { font-size: 0.45em; font-weight: 400; letter-spacing: 0; color: var(--muted-foreground); }
.expiry, .outlook { margin: 0; color: var(--muted-foreground); }
.outlook { max-width: 22rem; }
.outlook.over { color: var(--destructive); font-weight: 600; }

.bar {
  display: flex;
  height: 2.25rem;
  overflow: hidden;
  border-radius: var(--radius);
  background: var(--accent);
}

.bar span { flex-basis: 0; transition: flex-grow 0.4s ease; }
.spent { background: #6f8796; }
.running { background: #b39dff; }
.firm { background: #4fd1c0; }
.unsure { background: repeating-linear-gradient(-45deg, #f5b544 0 6px, #c98a1c 6px 9px); }
.free { background: #e8f1f2; }
.reserve { background: repeating-linear-gradient(45deg, #35505f 0 6px, #47636f 6px 9px); }

.shares { display: flex; flex-wrap: wrap; gap: 0.75rem 2.5rem; margin: 0; }

dt {
  display: flex;
  gap: 0.4rem;
  align-items: center;
  font-size: 0.85rem;
  color: var(--muted-foreground);
}

dt i { width: 0.75rem; height: 0.75rem; border-radius: 3px; }
dd { margin: 0; font-size: 1.25rem; font-weight: 600; font-variant-numeric: tabular-nums; }

@media (prefers-reduced-motion) { .bar span { transition: none; } }
