.cable { stroke: #7d7468; stroke-width: 2.5; stroke-dasharray: 7 2; }

.edge, .rubber, .stripes { fill: none; }
.edge { stroke: color-mix(in srgb, var(--rubber) 62%, black); }
.rubber { stroke: var(--rubber); }
.stripes { stroke: white; stroke-dasharray: 1 1; opacity: 0.45; }

.tag {
  fill: var(--ink);
  font-family: Arial, "Liberation Sans", Helvetica, Roboto, sans-serif; /* labels.stet counts on these widths. */
  font-weight: 600;
  font-variant-numeric: tabular-nums;
  text-anchor: middle;
  paint-order: stroke;
  stroke: var(--cloth);
  stroke-width: 4;
  stroke-linejoin: round;
}
.growth, .winch-rate { fill: #a83a17; }

.disc { fill: white; stroke: var(--ink); stroke-width: 2.5; }
.letter { fill: var(--ink); font-size: 17px; font-weight: 700; text-anchor: middle; }
.arrow { fill: #126e6b; stroke: white; stroke-width: 2; stroke-linejoin: round; }
