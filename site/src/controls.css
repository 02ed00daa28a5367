/* There's room for both lines, so that the buttons stay put as the forecast comes and goes. */
.remarks { display: flex; flex-direction: column; min-height: 4.1rem; border-top: 1px solid var(--border); }
.prospect { margin: 0 0 -0.45rem; padding: 0.5rem 1rem 0; color: var(--bad); font-weight: 600; }
.prospect.good { color: var(--good); }
.advice { flex: 1; align-content: center; margin: 0; padding: 0.6rem 1rem; font-weight: 500; }
.controls { display: flex; flex-wrap: wrap; align-items: center; gap: 0.4rem; padding: 0 0.9rem 0.7rem; }
.winch-button { min-width: 10rem; }
.clock {
  position: absolute;
  top: 0.6rem;
  right: 0.9rem;
  margin: 0;
  color: var(--ink);
  font-size: 1.4rem;
  font-weight: 700;
  font-variant-numeric: tabular-nums;
  pointer-events: none;
}
.option { margin-inline-start: auto; }
.over { margin-bottom: 0.6rem; background: color-mix(in srgb, var(--bad) 12%, transparent); color: var(--bad); font-size: 1.1rem; font-weight: 600; }
.won { background: color-mix(in srgb, var(--good) 14%, transparent); color: var(--good); }

@media (max-width: 599px) {
  .remarks { min-height: 6.7rem; }
  .controls { display: grid; grid-template-columns: repeat(4, 1fr); gap: 0.3rem 0; }
  .winch-button { grid-column: 1 / -1; }
  .clock { top: 0.3rem; right: 0.6rem; font-size: 1.1rem; }
  .ghost { flex-direction: column; gap: 0.15rem; height: auto; padding: 0.4rem 0; font-size: 0.8rem; }
  .option { grid-column: 1 / -1; margin: 0; }
}
