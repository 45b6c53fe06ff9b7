:root {
  --lawn: light-dark(#e9efdc, #1c2620);
  --park: light-dark(#cfe2b6, #24392a);
  --road: light-dark(#b4b8bd, #3f454c);
  --footpath: light-dark(#fffaf0, #6b6353);
  --footpath-edge: light-dark(#d8caa8, #2b2a24);
  --roof: light-dark(#f7f4ee, #373b41);
  --wall: light-dark(#a39c8f, #6d737c);
  --window: light-dark(#4fb0e6, #6cc4f5);
  --allowed: light-dark(#2fb35a, #57d982);
  --ink: light-dark(#2c2a26, #ecebe6);
}

.map-frame { border-radius: var(--radius); overflow: hidden; background: var(--lawn) }

#map { display: block; width: 100%; background: var(--lawn); user-select: none }
#map:focus:not(:focus-visible) { outline: none }
#map path { fill: none; stroke-linecap: round; stroke-linejoin: round }
#map text { text-anchor: middle; dominant-baseline: central; font-weight: 700 }

/* The grounds */
#map .grid-dot { fill: var(--ink); opacity: 0.18 }
#map .no-bin-area { fill: var(--park); stroke: var(--park); stroke-width: 4; stroke-linejoin: round }
#map .tree { fill: light-dark(#aecd93, #2f4d37) }
#map .ginkgo { fill: light-dark(#ead980, #5f5a2b) }
#map .road { stroke: var(--road); stroke-width: 13 }
#map .road-line { stroke: var(--lawn); stroke-width: 0.8; stroke-dasharray: 5 5 }
#map .cut-off { stroke-width: 13 }
#map .stripe { fill: var(--overflow) }
#map .stripe-gap { fill: var(--roof) }
#map .footpath-edge { stroke: var(--footpath-edge); stroke-width: 8 }
#map .footpath { stroke: var(--footpath); stroke-width: 6.4 }
#map .shadow { fill: black; opacity: 0.13; translate: 3px 3px }
#map .roof { fill: var(--roof); stroke: var(--wall); stroke-width: 1 }
#map .building text { fill: var(--ink); opacity: 0.6; font-size: 13px }
#map .window { stroke: var(--window); stroke-width: 4.5; stroke-linecap: square }
#map .gate rect { fill: var(--ink); stroke: var(--lawn); stroke-width: 0.8 }
#map .gate path { stroke: var(--lawn); stroke-width: 1 }
#map .scale path { stroke: var(--ink); stroke-width: 0.8 }
#map .scale text { fill: var(--ink); font-size: 7.5px; font-weight: 400 }

/* The plan */
#map .route { stroke: light-dark(var(--site), color-mix(in oklab, var(--site), white 35%)); stroke-width: 2.6 }
#map .entrance rect { fill: var(--site); stroke: white; stroke-width: 1 }
#map .entrance text { fill: white; font-size: 7px }
#map .entrance.stranded rect { fill: white; stroke: #c92a2a; stroke-width: 1.6; stroke-dasharray: 3 1.5 }
#map .entrance.stranded text { fill: #c92a2a }
#map .site .halo { fill: white; stroke: var(--site); stroke-width: 1.5 }
#map .site .bin { fill: var(--site); stroke: white; stroke-width: 0.9 }
#map .site .letter { fill: white; font-size: 10px }
#map .site .count circle { fill: #2c2a26; stroke: white; stroke-width: 1 }
#map .site .count text { fill: white; font-size: 7px }
#map .site .plug circle { fill: #ffd43b; stroke: white; stroke-width: 1 }
#map .site .plug path { fill: #2c2a26 }
#map .extras rect { fill: #c2410c; stroke: white; stroke-width: 1 }
#map .extras text { fill: white; font-size: 7.5px }
#map .site.overflowing .halo { fill: #ffe3e0; stroke: #c92a2a; stroke-width: 3 }
#map .left-out { fill: none; stroke: var(--overflow); stroke-width: 1.8 }
#map .left-out circle { stroke-dasharray: 4 2.5; pointer-events: all }

/* The stroke that's being made */
#map.drawing { cursor: crosshair; touch-action: none }
#map .stroke { --pen: var(--primary-text); pointer-events: none }
#map .stroke.erasing { --pen: var(--overflow) }
#map .stroke path { stroke: var(--pen); stroke-width: 6; opacity: 0.6 }
#map .stroke :is(rect, circle) { fill: var(--pen); fill-opacity: 0.2; stroke: var(--pen); stroke-width: 1.2 }
#map .stroke text { fill: var(--ink); stroke: var(--lawn); stroke-width: 3; paint-order: stroke; font-size: 9px }
#map:not(.drawing, :focus-visible) .stroke { display: none }

/* The selection */
#map :is(.entrance, .site, .building) { cursor: pointer }
#map.drawing * { cursor: inherit }
#map .route.faded { opacity: 0.12 }
#map .outline { fill: none; stroke: var(--ink); stroke-width: 1.6 }
#map .selected { filter: drop-shadow(0 0 1px var(--ink)) drop-shadow(0 0 3px var(--site, red)) }

/* Where sites may go */
#map .clearance { stroke: var(--window); opacity: 0.25 }
#map .allowed { stroke: var(--allowed); stroke-width: 6 }

/* The key */
.legend { display: flex; flex-wrap: wrap; align-items: start; gap: 0.5rem 1rem; font-size: 0.78rem }
.legend ul { display: flex; flex: 1 1 20rem; flex-wrap: wrap; gap: 0.3rem 0.9rem; margin: 0; padding: 0; color: var(--muted-foreground) }
.legend label { font-size: inherit }
.legend li { display: flex; align-items: center; gap: 0.35rem; margin: 0 }
.legend li::before { content: ""; width: 0.85rem; height: 0.85rem; border-radius: 50% }
.legend .key-footpath::before { width: 1.2rem; height: 0.5rem; border: 1px solid var(--footpath-edge); border-radius: 3px; background: var(--footpath) }
.legend .key-road::before { width: 1.2rem; height: 0.7rem; border-radius: 3px; background: var(--road) }
.legend .key-cut-off::before { width: 1.2rem; height: 0.7rem; border-radius: 3px; background: repeating-linear-gradient(135deg, var(--overflow) 0 2px, var(--roof) 2px 5px) }
.legend .key-gate::before { width: 0.6rem; border-radius: 2px; background: var(--ink) }
.legend .key-window::before { width: 0.45rem; height: 0.45rem; border-radius: 0; background: var(--window) }
.legend .key-entrance::before { width: 1.1rem; border-radius: 4px; background: #1f74c4 }
.legend .key-site::before { border: 2px solid #1f74c4; background: white }
.legend .key-left-out::before { border: 2px dashed var(--overflow) }
.legend .key-clearance::before { background: var(--window); opacity: 0.35 }
.legend .key-allowed::before { width: 0.55rem; height: 0.55rem; background: var(--allowed) }
