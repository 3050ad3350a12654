/* It's at the bottom so that nothing moves under the pointer when it appears. */
.change-bar { position: sticky; bottom: 0; z-index: 5; background: #0c2230; }

.inner {
  display: flex;
  gap: 0.5rem 1.5rem;
  align-items: center;
  max-width: calc(var(--page-width) + 2rem);
  margin: 0 auto;
  padding: 0.75rem 1rem;
}

h2 { display: grid; margin: 0; font-size: 1.05rem; }
h2 small { font-size: 0.8rem; font-weight: 400; color: var(--muted-foreground); }

ul {
  display: grid;
  flex: 1;
  gap: 0.25rem;
  max-height: 22vh;
  margin: 0;
  padding: 0;
  overflow: auto;
  list-style: none;
}

li { margin: 0; }

@media (max-width: 52rem) {
  .inner { flex-wrap: wrap; justify-content: space-between; }
  ul { flex-basis: 100%; order: 1; }
}
