/* The bar along the top, and the two columns under it. */
.app { display: grid; grid-template-rows: auto minmax(0, 1fr); height: 100dvh }

.top {
  display: flex;
  align-items: center;
  gap: 0.25rem;
  padding: 0.5rem 1rem;
  border-bottom: 1px solid var(--border);
}

.top h1 { display: flex; align-items: center; gap: 0.5rem; margin: 0; font-size: 1.15rem; white-space: nowrap }
.top h1 svg { color: var(--primary-text) }

.app > main { display: grid; grid-template-columns: minmax(0, 1fr) 27rem }

.board { display: flex; flex-direction: column; gap: 0.6rem; padding: 0.75rem 1rem; overflow-y: auto }
