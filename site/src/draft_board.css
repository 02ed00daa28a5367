.draft-board { display: block; width: 100%; background: var(--cloth); touch-action: manipulation; user-select: none; -webkit-user-select: none; }
.rule { stroke: var(--ink); opacity: 0.12; }
.figure { fill: #75685a; font-size: 0.85em; text-anchor: middle; paint-order: stroke; stroke: var(--cloth); stroke-width: 4; stroke-linejoin: round; pointer-events: none; }

.knot { outline: none; cursor: grab; }
.knot:active { cursor: grabbing; }
.halo { fill: transparent; }
.halo.fault { fill: rgb(214 32 32 / 0.35); }
line.fault { stroke: rgb(214 32 32 / 0.35); stroke-width: 30; stroke-linecap: round; }
:focus-visible > .halo { stroke: #126e6b; stroke-width: 4; }
@media (hover: hover) {
  :hover > .halo:not(.fault) { fill: rgb(18 110 107 / 0.14); }
}
