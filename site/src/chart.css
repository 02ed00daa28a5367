.chart { display: grid; gap: 0.4rem; margin: 0; }
.chart, .thumbnail { --line: color-mix(in srgb, var(--ant) 75%, var(--foreground)); }
.chart svg { display: block; width: 100%; }
.chart text { fill: var(--muted-foreground); font-size: 11px; font-variant-numeric: tabular-nums; }
polyline { fill: none; stroke-linecap: round; stroke-linejoin: round; }

.band { fill: var(--band); }
.band.odd { fill: var(--odd-band); }
.rule { stroke: var(--foreground); opacity: 0.1; }
.distance { text-anchor: end; }
.time { text-anchor: middle; }
.chart .stop { fill: var(--foreground); font-weight: 700; }

.crumb-line { stroke: var(--crumb); stroke-width: 2.5; }
.widest { stroke: var(--bad); stroke-width: 2; }
.on-foot { stroke: var(--muted-foreground); stroke-width: 1.8; stroke-dasharray: 0 4; }
.forecast { stroke: var(--line); stroke-width: 2; stroke-dasharray: 4 5; }
.so-far { stroke: var(--line); stroke-width: 3; }
.tip { fill: var(--line); stroke: var(--card); stroke-width: 1.5; }

.thumbnail { flex: none; width: 64px; height: 36px; }
.thumbnail .so-far { stroke-width: 2; }

figcaption { display: flex; flex-wrap: wrap; justify-content: center; gap: 0 0.7rem; margin: 0; color: var(--muted-foreground); font-size: 0.8rem; }
figcaption span::before { content: ""; display: inline-block; width: 1.1rem; margin-inline-end: 0.35rem; border-top: 3px solid; vertical-align: middle; }
figcaption .key-ant::before { color: var(--line); }
figcaption .key-crumb::before { color: var(--crumb); }
figcaption .key-foot::before { border-top: 2px dotted; }

.figures { display: flex; flex-wrap: wrap; gap: 0 0.4rem; margin: 0; padding-top: 0.45rem; border-top: 1px solid var(--border); text-align: center; }
.figures div { flex: 1; }
.figures dt { color: var(--muted-foreground); font-size: 0.78rem; font-weight: 400; }
.figures dd { margin: 0; font-weight: 600; font-variant-numeric: tabular-nums; white-space: nowrap; }
.widest-gap { color: var(--bad); }
