@import "stet/look";

@palette { color: #0b7f78 }

:root {
  --radius: 0.5rem;
  --page-width: 76rem;
  --running: light-dark(#5b3bb5, #c3b0ff);
  --running-soft: light-dark(#eee8ff, #302552);
}

.app { display: grid; grid-template: auto 1fr auto / minmax(0, 1fr); min-height: 100dvh; }
.toasts { --toasts-inset: 3.5rem 1rem auto auto; }

/* The top of the page is dark in both themes. */
.masthead {
  display: grid;
  grid-template-columns: minmax(0, 1fr);
  gap: 0.75rem;
  padding: 1rem max(1rem, (100% - var(--page-width)) / 2) 1.5rem;
  background: linear-gradient(150deg, #0c2230, #103a45);
}

.masthead > .dark { --muted-foreground: #a9c1c9; background: none; }

.top-bar { display: flex; gap: 0.5rem; align-items: center; }

.top-bar h1 {
  display: flex;
  flex: 1;
  gap: 0.5rem;
  align-items: center;
  margin: 0;
  font-size: 1.05rem;
}

.top-bar h1 svg { flex: none; width: 1.5rem; height: 1.5rem; color: #4fd1c0; }

.form-dialog { width: min(36rem, 100vw - 2rem); max-width: none; }

.fields {
  display: grid;
  grid-template-columns: repeat(auto-fit, minmax(13rem, 1fr));
  gap: 1rem;
  align-items: start;
}

main {
  display: grid;
  gap: 1rem;
  align-content: start;
  width: 100%;
  max-width: calc(var(--page-width) + 2rem);
  margin: 0 auto;
  padding: 1rem 1rem 4rem;
}

main > * { min-width: 0; }

.panel { display: grid; grid-template-columns: minmax(0, 1fr); gap: 1rem; }
.panel > header { display: flex; flex-wrap: wrap; gap: 0.75rem 1rem; align-items: center; }
.panel > header hgroup { flex: 1 1 22rem; }
.panel h2, .panel hgroup p { margin: 0; }
.footnote { margin: 0; font-size: 0.85rem; color: var(--muted-foreground); }

.legend { display: flex; flex-wrap: wrap; gap: 0.25rem 1.25rem; }
.legend > span { display: inline-flex; gap: 0.3rem; align-items: center; }
.legend .uncertain { flex: none; margin: 0; }

ul.cards { gap: 0.6rem; }

ul.cards > li {
  align-items: start;
  padding: 1rem 1rem 1rem 0.5rem;
  border: 1px solid var(--border);
  border-radius: 0.75rem;
  background: var(--card);
  box-shadow: 0 1px 3px #0c223010;
}

.price { font-variant-numeric: tabular-nums; white-space: nowrap; }

.uncertain {
  display: inline-grid;
  place-items: center;
  width: 1rem;
  height: 1rem;
  margin-inline-start: 0.3em;
  border-radius: 50%;
  background: #f5b544;
  color: #3d2700;
  font-size: 0.76rem;
  font-weight: 700;
  line-height: 1;
  vertical-align: 0.1em;
}

.preview { min-height: 1.5em; margin: 0; font-weight: 600; }
.row-buttons { display: inline-flex; color: var(--muted-foreground); }
.job-buttons { display: inline-flex; gap: 0.4rem; }
.running-jobs { margin-block-end: 2rem; }
.equation { display: grid; gap: 0.2rem; }
.equation input { width: 100%; }
.equation small { min-height: 1.5em; }
.new-molecules { max-height: 40vh; margin: 0; overflow: auto; }
.clashes { display: grid; gap: 0.5rem; }
.clashes > * { margin: 0; }
textarea.sheet { min-height: 9rem; max-height: 40vh; font-family: ui-monospace, monospace; }

td .running { color: var(--running); font-weight: 600; }

mark.planned {
  margin-inline-end: -0.4rem;
  padding: 0.2rem 0.4rem;
  border-radius: 0.35rem;
  background: var(--primary);
  color: var(--primary-foreground);
  font-weight: 600;
}

/* A method has the same color in the list and in the chart. */
.series-0 { --series: var(--chart-1); }
.series-1 { --series: var(--chart-2); }
.series-2 { --series: var(--chart-3); }
.series-3 { --series: var(--chart-4); }
.series-4 { --series: var(--chart-5); }
.series-5 { --series: var(--chart-6); }
.series-6 { --series: var(--chart-7); }
.series-7 { --series: var(--chart-8); }
