/* The bar along the top, and the two columns under it. */
.app { display: grid; grid-template-rows: auto minmax(0, 1fr); height: 100dvh }

.top {
  display: flex;
  align-items: center;
  gap: 0.25rem;
  padding: 0.5rem 1rem;
  border-bottom: 1px solid var(--border);
}

.top h1 { display: flex; align-items: center; gap: 0.5rem; margin: 0; font-size: 1.15rem; white-space: nowrap }
.top h1 svg { color: var(--primary-text) }
.top .commands { display: flex; margin-left: auto }
.top .complex-name { width: 16rem; min-width: 0; margin-left: 0.75rem; background: none }
.top .complex-name:not(:hover, :focus, :placeholder-shown) { border-color: transparent; box-shadow: none }

.app > main { display: grid; grid-template-columns: minmax(0, 1fr) 27rem }

.board { display: flex; flex-direction: column; gap: 0.6rem; padding: 0.75rem 1rem; overflow-y: auto }
.board > * { flex: none }

.tools { display: flex; gap: 2px; padding: 3px; border: 1px solid var(--border); border-radius: calc(var(--radius) + 3px); background: var(--card); overflow-x: auto }
.tools button {
  display: flex;
  flex: 1 0 auto;
  flex-direction: column;
  align-items: center;
  gap: 1px;
  width: auto;
  padding: 0.3rem 0.15rem;
  border-radius: var(--radius);
  font-size: 0.78rem;
  white-space: nowrap;
}
.tools svg { width: 1.15rem; height: 1.15rem }
.tools button:hover { background: var(--muted) }
.tools button[aria-pressed="true"] { background: var(--primary); color: var(--primary-foreground) }

.hint { margin: 0; color: var(--muted-foreground) }
.welcome { margin: 0; padding: 0.5rem 0.75rem; border-left: 3px solid var(--primary); background: var(--card) }

.inspector {
  display: flex;
  flex-wrap: wrap;
  align-items: end;
  gap: 0.5rem 0.75rem;
  padding: 0.5rem 0.75rem 0.6rem;
  border: 1px solid var(--border);
  border-radius: var(--radius);
  background: var(--card);
}
.inspector label:not(:has([type="checkbox"])) { gap: 0.1rem; width: 7.5rem; font-size: 0.78rem }
.inspector label:has([type="checkbox"]) { padding-bottom: 0.45rem }
.inspector .about { flex: 1 1 9rem; align-self: center; margin: 0 }

dialog.help { width: 40rem }
.help h2 { outline: none }
.help .shortcuts { display: grid; grid-template-columns: repeat(auto-fit, minmax(10.5rem, 1fr)); gap: 0 1.25rem; font-size: 0.85rem }
