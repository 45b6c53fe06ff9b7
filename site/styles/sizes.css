/* In a wide, low window, the map shrinks to leave room for the strip under it. */
@media screen and (min-width: 961px) {
  .board { padding-inline: max(1rem, (100vw - 27rem - max(100dvh - 15.5rem, 24rem) * 1.5) / 2) }
}

/* On a phone or a tablet, the panel goes under the map and the whole page scrolls. */
@media screen and (max-width: 960px) {
  .app, .app > main { display: block; height: auto }
  .top { flex-wrap: wrap; padding-inline: 0.75rem }
  .board { padding-inline: 0.75rem }
  .side-panel { border-top: 1px solid var(--border); border-left: 0 }
}

@media screen and (max-width: 640px) {
  .top h1 { width: 100% }
  .top .complex-name { flex: 1; width: 0; margin: 0; padding-inline: 0.25rem }
  .top .commands button { min-width: 0; width: 2.2rem; padding-inline: 0 }
  .top .print { display: none }
  .tools { display: grid; grid-template-columns: repeat(5, 1fr) }
  .tools button { padding-inline: 0; font-size: 0.72rem }
  .site-card { grid-template-columns: minmax(0, 1fr) 10.5rem; gap: 0.4rem }
  .chart { gap: 2px; font-size: 0.62rem }
  .side-panel [role="tablist"] { gap: 0.75rem }
  .site-card h3 svg { display: none }
  .chart-key :first-child { width: 100% }

  /* The zoom buttons would hide too much of a small map, so they get a strip of their own. */
  .map-frame { padding-bottom: 3rem }
}

/* A printout has the whole map and the open tab, without their controls. */
@media print {
  :root { print-color-adjust: exact }
  .app, .app > main, .side-panel { display: block; height: auto; border: 0 }
  .board, .panel { overflow: visible }
  .kept-note { display: block }
  .commands, .tools, .hint, .inspector, .legend label, .keep, .next-steps, .stroke, .map-frame button,
  .panel button:is(.primary, .ghost, .pinned), [role="tab"][aria-selected="false"],
  .adding, .span, .truck-dates h3, .periods li:not(:has([aria-current="true"])) { display: none !important }
  .map-frame .zoomable-picture { translate: none !important; scale: none !important; transition: none !important }
  #map .route.faded { opacity: 1 }
  .sites { grid-template-columns: 1fr 1fr }
  .site-card { grid-template-columns: minmax(0, 1fr) 10.5rem; break-inside: avoid }

  /* A period's charts line up across the sheet, since every heading takes two lines and any room that's left goes at the foot. */
  .site-card.in-period { align-content: start }
  .site-card.in-period h3 { display: grid }
}
