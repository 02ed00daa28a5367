.controls { display: flex; flex-wrap: wrap; align-items: center; gap: 0.4rem; padding: 0.65rem 0.9rem; border-top: 1px solid var(--border); }
.winch-button { min-width: 10rem; }
.clock { min-width: 4.2rem; margin: 0 0 0 auto; font-size: 1.2rem; font-weight: 600; font-variant-numeric: tabular-nums; text-align: end; }
