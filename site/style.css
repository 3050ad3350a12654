@import "stet/look";

@palette { color: #0b7f78 }

:root { --radius: 0.5rem; --page-width: 72rem; }
body { background: var(--sidebar); }

/* The top of the page is dark in both themes. */
.masthead {
  display: grid;
  gap: 1.25rem;
  padding: 1rem max(1rem, (100% - var(--page-width)) / 2) 1.5rem;
  background: linear-gradient(150deg, #0c2230, #103a45);
}

.top-bar { display: flex; gap: 0.5rem; align-items: center; }
.top-bar h1 { display: flex; flex: 1; gap: 0.5rem; align-items: center; margin: 0; font-size: 1.05rem; }
.top-bar h1 svg { flex: none; width: 1.5rem; height: 1.5rem; color: #4fd1c0; }

.form-dialog { width: min(36rem, 100vw - 2rem); max-width: none; }
.fields { display: grid; grid-template-columns: repeat(auto-fit, minmax(13rem, 1fr)); gap: 1rem; align-items: start; }
