.chart { display: flex; gap: 3px; margin: 0; padding: 0; font-size: 0.68rem; line-height: 1.35; list-style: none }
.chart li { --fill: light-dark(#5c9c7b, #5fae86); display: grid; flex: 1; min-width: 0; margin: 0; color: var(--muted-foreground); text-align: center }
.chart .tight { --fill: var(--tight) }
.chart .over { --fill: var(--overflow); color: var(--overflow); font-weight: 700 }

.chart .track { position: relative; height: 2.9rem }
.chart .room, .chart .bar { position: absolute; inset: auto 0 0; border-radius: 2px 2px 0 0; transition: height 0.25s }
.chart .bar { background: var(--fill) }

/* The room is what the bins hold, so an overflowing bar stands out above its dashed edge. */
.chart .room { z-index: 1; border-top: 1px dashed var(--foreground); background: color-mix(in oklab, var(--foreground) 6%, transparent); opacity: 0.7 }
.chart .tick { min-height: 1.35em; border-top: 2px solid transparent; margin-top: 1px }
.chart .pickup .tick { border-color: var(--foreground) }

/* In a period, a usual pickup is a line, a missed one a cross and an extra one a triangle. */
.in-period .chart .tick { position: relative; padding-top: 11px; border-top: 0 }
.in-period .chart .tick::before { content: ""; position: absolute; inset: 1px 0 auto; height: 9px; margin-inline: auto; aspect-ratio: 1 }
.in-period .chart :is(.pickup, .missed, .extra) .tick::before, .chart-key :is(.key-missed, .key-extra)::before { background: var(--foreground) }
.in-period .chart .pickup .tick::before { height: 2px; aspect-ratio: auto }
.chart .missed .tick::before, .key-missed::before { clip-path: polygon(15% 0, 50% 35%, 85% 0, 100% 15%, 65% 50%, 100% 85%, 85% 100%, 50% 65%, 15% 100%, 0 85%, 35% 50%, 0 15%) }
.chart .extra .tick::before, .key-extra::before { clip-path: polygon(50% 0, 100% 100%, 0 100%) }

.chart-key { display: flex; flex-wrap: wrap; gap: 0 0.65rem; color: var(--muted-foreground); font-size: 0.72rem }
.chart-key :first-child { margin-right: auto }
.chart-key [class]::before { content: ""; display: inline-block; width: 0.7em; height: 0.7em; margin-right: 0.3em }
.chart-key:has(.key-missed) :first-child { width: 100% }
.chart-key .key-pickup::before { border-bottom: 2px solid var(--foreground) }
.chart-key .key-tight::before { background: var(--tight) }
.chart-key .key-over::before { background: var(--overflow) }

/* A long period has no room for every number, so it keeps one date in seven. */
.chart.dense { gap: 1px }
.chart.dense .tick::before { max-width: calc(100% + 1px) }
.chart.dense .percent { display: none }
.chart.dense .tick { display: flex; justify-content: center; min-width: 0 }
.chart.dense li:not(:nth-child(7n + 1)) .tick { color: transparent }
