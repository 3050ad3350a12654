.comparison {
  display: grid;
  flex: 1;
  grid-template-columns: minmax(0, 1fr) minmax(0, 1.1fr);
  gap: 0.75rem 1.5rem;
  min-width: 0;
}

.subject, .choice { display: grid; gap: 0.4rem; align-content: start; }

header {
  position: relative;
  padding-inline-end: 3.75rem;
  display: flex;
  flex-wrap: wrap;
  gap: 0.25rem 0.5rem;
  align-items: center;
}

h3 { margin: 0; font-size: 1.05rem; overflow-wrap: anywhere; }

header :global(.row-buttons) {
  position: absolute;
  inset-block-start: -0.2rem;
  inset-inline-end: 0;
}

p { margin: 0; }
.dropped h3, .dropped .species { color: var(--muted-foreground); }

.reaction { line-height: 1.7; }
.sign { color: var(--muted-foreground); }

.species {
  display: inline-flex;
  gap: 0.25em;
  align-items: center;
  padding: 0 0.45em;
  border-radius: 0.35rem;
  background: var(--secondary);
  vertical-align: bottom;
  overflow-wrap: anywhere;
}

.species :global(svg) { flex: none; width: 0.9em; height: 0.9em; }
.species.done { background: var(--success-soft); color: var(--success); }
.species.running { background: var(--running-soft); color: var(--running); }
.species.shared { background: var(--tint-1); color: var(--ink-1); }

.ladder { display: grid; grid-template-columns: repeat(auto-fit, minmax(7rem, 1fr)); gap: 0.35rem; }

.rung {
  position: relative;
  display: grid;
  gap: 0.1rem;
  justify-items: start;
  align-content: space-between;
  justify-content: start;
  padding: 0.55rem 0.65rem;
  border: 1px solid var(--border);
  border-radius: var(--radius);
  text-align: start;
  transition: background-color 0.25s, color 0.25s;
}

.rung:hover:enabled { border-color: var(--ring); }
.rung :global(.price) { font-size: 1.05rem; font-weight: 600; }
.method-name { font-size: 0.8rem; overflow-wrap: anywhere; }
.rung:not(.chosen) .method-name { color: var(--muted-foreground); }

.rung.chosen {
  border-color: transparent;
  background: var(--primary);
  color: var(--primary-foreground);
}

.rung.blocked, .rung:disabled { border-style: dashed; color: var(--muted-foreground); }

.rung.blocked :global(.price), .rung:disabled :global(.price) {
  font-size: 0.9rem;
  font-weight: 400;
}

/* The pin sits on the corner, and shows faintly under the pointer to say what a click will do. */
.rung > :global(svg) {
  position: absolute;
  top: -0.55rem;
  right: -0.3rem;
  z-index: 1;
  box-sizing: content-box;
  width: 0.85rem;
  height: 0.85rem;
  padding: 0.25rem;
  border-radius: 50%;
  background: var(--foreground);
  color: var(--background);
  opacity: 0;
  rotate: 30deg;
}

.rung:is(:hover:enabled, :focus-visible) > :global(svg) { opacity: 0.4; }
.rung[aria-pressed="true"]:enabled > :global(svg) { opacity: 1; }
.broken .rung[aria-pressed="true"] { border-color: var(--destructive); }

.reason { font-size: 0.85rem; color: var(--muted-foreground); }
.broken .reason, .dropped .reason { color: var(--destructive); }

@media (max-width: 52rem) { .comparison { grid-template-columns: minmax(0, 1fr); } }
