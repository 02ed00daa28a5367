.times { margin: 0; color: var(--muted-foreground); font-size: 0.85rem; }
.star { margin-inline-start: 0.3rem; color: #d99a00; }
.star :global(svg) { fill: currentColor; vertical-align: -0.15em; }
