.board { display: block; width: 100%; background: var(--cloth); touch-action: manipulation; user-select: none; -webkit-user-select: none; }
.check { fill: #d9553b; opacity: 0.055; }

[role=button] { outline: none; opacity: 1; cursor: pointer; }
.clamp { cursor: grab; }
.over-ants { opacity: 0.85; pointer-events: none; }
.clamp:active { cursor: grabbing; }
.locked [role=button], .locked .clamp { cursor: default; }

/* These are wider than what's drawn, to be easy to press, and they light up to show what will be. */
.reach { fill: none; stroke: transparent; stroke-width: 40; stroke-linecap: round; }
.halo, .grip { fill: transparent; }
.board :global(.arrow) { pointer-events: none; }
.target .reach, :focus-visible > .reach { stroke: rgb(18 110 107 / 0.35); }
:focus-visible > .halo { fill: rgb(18 110 107 / 0.35); }
@media (hover: hover) {
  .board:not(.locked) .span:hover > .reach { stroke: rgb(18 110 107 / 0.14); }
  .board:not(.locked) :hover > .halo { fill: rgb(18 110 107 / 0.14); }
}
.board:not(.locked) .halo.next { fill: rgb(255 255 255 / 0.7); stroke: #33414d; stroke-width: 2; stroke-dasharray: 4 4; }

.growth-list { display: grid; grid-template-columns: repeat(auto-fill, minmax(6.5rem, 1fr)); gap: 0 0.5rem; margin: 0; padding: 0.45rem 1rem; border-top: 1px solid var(--border); color: var(--muted-foreground); font-size: 0.85rem; font-variant-numeric: tabular-nums; list-style: none; }
.growth-list li { margin: 0; white-space: nowrap; }
.growth-list .with-length { grid-column: span 2; }
.growth-list strong { color: var(--foreground); }
.growth-list span { color: var(--bad); font-weight: 600; }
