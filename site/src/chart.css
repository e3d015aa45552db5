.chart { display: grid; gap: 2.5rem; margin: 0; padding: 1.75rem 0.5rem 0 2.75rem }
svg { width: 100%; height: 15rem; overflow: visible }
text { fill: var(--muted-foreground); font-size: 0.8rem; text-anchor: middle }
.y-label { text-anchor: end }
.rule { stroke: var(--border) }
.due { stroke: var(--muted-foreground); stroke-dasharray: 3 4 }

.series line { stroke: var(--series); stroke-width: 2.5; stroke-linecap: round }
.series text { fill: var(--series); font-weight: 600; stroke: var(--card); stroke-width: 4; paint-order: stroke }
/* The clear stroke gives the pointer more to rest on. */
.dot { fill: var(--series); stroke: transparent; stroke-width: 14 }
.mark { fill: var(--card); stroke-width: 2 }
.dip { stroke: light-dark(#8a5a00, #efb057) }
.decline { stroke: var(--destructive) }
.lifted { stroke: var(--muted-foreground) }

.swatch { background: var(--series); border-radius: 50% }
.key { display: inline-block; width: 1em; height: 1em; margin-inline-end: 0.45em; vertical-align: -0.15em; scale: 0.7 }

.series-0 { --series: light-dark(#35703f, #86c48f) }
.series-1 { --series: light-dark(#2f66b0, #85b4f2) }
.series-2 { --series: light-dark(#a35f00, #efb057) }
.series-3 { --series: light-dark(#8345a8, #cda0ea) }
.series-4 { --series: light-dark(#0b7880, #63cdd4) }
.series-5 { --series: light-dark(#b03a78, #f293c3) }
.series-6 { --series: light-dark(#5d5a54, #bdb8ae) }
