.levels { display: flex; gap: 0.4rem; }

@media (max-width: 62rem) {
  .levels { order: 2; width: 100%; }
}

@media (max-width: 47rem) {
  .levels { justify-content: space-between; gap: 0; }
}

.level {
  position: relative;
  width: min(2.4rem, 11vw);
  height: min(2.4rem, 11vw);
  padding: 0;
  border: 1px solid var(--border);
  border-radius: 50%;
  background: var(--card);
  color: var(--foreground);
  font-weight: 600;
  text-align: center;
}
.level:hover { border-color: var(--primary); }
.level[aria-current=true] { border-color: var(--primary); background: var(--primary); color: var(--primary-foreground); }

.medal { position: absolute; top: -0.3rem; right: -0.3rem; display: grid; place-items: center; width: 1.15rem; height: 1.15rem; border-radius: 50%; background: #1d8348; color: white; }
.medal :global(svg) { width: 0.75rem; height: 0.75rem; stroke-width: 3.5; }
.within_par .medal { background: #ffc933; color: #6b4400; }
.within_par .medal :global(svg) { fill: currentColor; stroke-width: 1; }
