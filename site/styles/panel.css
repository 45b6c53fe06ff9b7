/* The column beside the map. */
.side-panel { display: flex; flex-direction: column; min-height: 0; border-left: 1px solid var(--border); background: var(--card) }
.panel { position: relative; display: flex; flex: 1; flex-direction: column; gap: 0.75rem; padding: 0.75rem 1rem 1.5rem; overflow-y: auto }
.panel p, .panel h3, .panel dl, .panel dd { margin: 0 }

.totals { display: flex; justify-content: space-between; gap: 1rem; margin: 0; padding: 0.75rem 1rem 0.4rem }
.totals dt { color: var(--muted-foreground); font-size: 0.8rem; font-weight: 400 }
.totals dd { margin: 0; font-size: 1.55rem; font-weight: 700; line-height: 1.2 }

/* This is for paper. On the screen, the switch says it. */
.kept-note { display: none; margin: 0; padding: 0 1rem 0.4rem; font-weight: 600 }

.verdict { display: grid; gap: 0.4rem }
.note {
  display: flex;
  gap: 0.5rem;
  margin: 0;
  padding: 0.5rem 0.7rem;
  border-radius: var(--radius);
  background: color-mix(in oklab, currentColor 9%, transparent);
}
.note svg { flex: none; margin-top: 0.15em }

.sites { display: grid; gap: 0.5rem; margin: 0; padding: 0; list-style: none }
.site-card {
  display: grid;
  grid-template-columns: minmax(0, 1fr) 12rem;
  gap: 0.4rem 0.75rem;
  margin: 0;
  padding: 0.55rem 0.7rem;
  border: 1px solid var(--border);
  border-radius: var(--radius);
}
.site-card.selected { border-color: var(--site); box-shadow: 0 0 0 1px var(--site) }
.site-card .load span { display: block }
.site-card h3 { display: flex; flex-wrap: wrap; align-items: center; justify-content: space-between; font-size: 1rem }
.site-card h3 .plain { width: auto; font: inherit; white-space: nowrap }
.site-card h3 .pinned { background: #ffd43b; color: #2c2a26 }
.site-card p { margin-top: 0.2rem; color: var(--muted-foreground); font-size: 0.8rem; line-height: 1.35 }
.site-card .overflow { grid-column: 1 / -1; margin: 0; color: var(--overflow); font-weight: 600 }

.site-letter {
  display: inline-block;
  min-width: 1.6em;
  margin-right: 0.15em;
  border-radius: 0.4em;
  background: var(--site);
  color: white;
  font-weight: 700;
  line-height: 1.6;
  text-align: center;
}

.side-panel [role="tablist"] { flex: none; margin: 0; padding-inline: 1rem }

/* Settings */
.fields { display: grid; gap: 0.4rem }
.fields h3 { font-size: 0.95rem }
.fields + .fields { padding-top: 0.75rem; border-top: 1px solid var(--border) }
.field { display: flex; align-items: center; justify-content: space-between; gap: 0.6rem; font-weight: 400 }
.field .input { flex: none; width: 7rem }
.field .input input { min-width: 0; text-align: right }
.field .unit { flex: none; width: 2.3em }
input:invalid { color: var(--overflow) }

.days { display: flex; gap: 3px }
.days button { flex: 1; min-width: 0; padding-inline: 0 }
.days button[aria-pressed="true"] { background: var(--primary); color: var(--primary-foreground) }

/* Entrances */
.entrances { --background: var(--card); min-height: 0 }
.entrances :is(th, td) { padding: 0.2rem 0.4rem }
.entrances input { width: 4rem; min-height: 0; padding: 0.2rem 0.4rem; text-align: right }

/* Busy periods */
.periods { display: grid; gap: 3px; margin: 0; padding: 0; list-style: none }
.periods li { margin: 0 }
.periods button { display: flex; align-items: center; justify-content: start; gap: 0.5rem; width: 100%; padding: 0.3rem 0.6rem; border: 1px solid var(--border); border-radius: var(--radius); text-align: left }
.periods button:hover { background: var(--muted) }
.periods [aria-current="true"] { border-color: var(--primary); box-shadow: inset 4px 0 var(--primary) }
.periods strong { min-width: 0; overflow-wrap: anywhere }
.periods small { flex: none; color: var(--muted-foreground) }
.periods .badge { flex: none; margin-left: auto }
.adding { --gap: 0.25rem; margin-block: -0.4rem }
#period-name { width: 14rem }

.truck-dates { display: grid; gap: 0.3rem }
.truck-dates h3 { font-size: 0.95rem }
.truck-dates h3 small { font-size: 0.78rem; font-weight: 400 }
.span { display: grid; grid-template-columns: repeat(7, minmax(0, 1fr)); gap: 2px; font-size: 0.78rem; text-align: center }
.span > span { color: var(--muted-foreground) }
.span button { display: flex; flex-direction: column; align-items: center; justify-content: start; gap: 0; min-height: 2.6rem; padding: 0.15rem 0; border: 1px solid var(--border); border-radius: 4px; font-size: inherit; text-align: center; white-space: normal }
.span button:is(:hover, [aria-expanded="true"]) { background: var(--muted) }
.span small { font-size: 0.72rem; line-height: 1.05 }
.span [data-mark="no_truck"] { border: 1px dashed; color: var(--overflow) }
.span [data-mark="extra_pickup"] { border-color: currentColor; color: var(--primary-text) }
.marks { margin: 0; padding: 0; font-size: 0.8rem; list-style: none; outline: none }
.marks li { margin: 0 }
.marks .uncounted { display: flex; align-items: center; justify-content: space-between; gap: 0.5rem; color: var(--muted-foreground) }
.invitation { display: grid; justify-items: center; gap: 0.75rem; padding: 2.5rem 1.5rem; text-align: center }
.invitation svg { width: 3.5rem; height: 3.5rem; color: var(--primary-text); stroke-width: 1.3 }
.field [type="date"] { width: 10rem }
.site-card.in-period { grid-template-columns: minmax(0, 1fr) }
.site-card .extras { color: light-dark(#c2410c, #ff9d66) }
.site-card h3 small { color: var(--muted-foreground); font-size: 0.78rem; font-weight: 400 }

/* What's still to draw */
.next-steps { display: grid; gap: 0.4rem }
.next-steps h3 { font-size: 0.95rem }
.next-steps button { display: flex; align-items: center; justify-content: start; gap: 0.75rem; padding: 0.5rem 0.75rem; border: 1px dashed var(--input); border-radius: var(--radius); text-align: left }
.next-steps button:hover { background: var(--muted) }
.next-steps svg { flex: none; width: 1.3rem; height: 1.3rem; color: var(--primary-text) }
.next-steps small { display: block; color: var(--muted-foreground) }
