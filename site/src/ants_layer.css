.ant, .crumb, .stand-in { pointer-events: none; }
.gave_up { opacity: 0.5; }
.route { fill: none; stroke-width: 28; stroke-linecap: round; stroke-linejoin: round; opacity: 0.17; }
.stand-in circle { fill: var(--ink); }
.stand-in text { fill: white; font-size: 14px; font-weight: 700; text-anchor: middle; }

.cheer { fill: none; stroke-width: 7; stroke-linecap: round; stroke-dasharray: 0 12.5; opacity: 0; }
.fed :global(.ant-body) { scale: 0.85; translate: -14px; }

@media (prefers-reduced-motion: no-preference) {
  .cheer { animation: burst 900ms ease-out; }
  .fed :global(.ant-body) { animation: nibble 260ms ease-in-out 10 alternate; }
}

@keyframes burst { from { opacity: 1; } to { scale: 3; } }
@keyframes nibble { to { rotate: 9deg; } }
