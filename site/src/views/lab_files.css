.lab-notice, .unreadable { display: flex; flex-wrap: wrap; gap: 0.5rem; align-items: center; }

.lab-notice {
  margin: 0;
  padding: 0.5rem 0.75rem;
  border-radius: var(--radius);
  background: var(--selected);
}

.lab-notice p, .unreadable p { flex: 1 1 20rem; margin: 0; }
