.starters { display: grid; justify-items: start; gap: 0.75rem; }
.starters h2 { margin: 0; font-family: var(--font-heading); font-size: 1.35rem; }
.starters h3 { margin: 0.75rem 0 0; font-size: 1rem; }
.starters p { margin: 0; }
.originals { display: grid; grid-template-columns: repeat(auto-fill, minmax(min(17rem, 100%), 1fr)); gap: 0.6rem; width: 100%; }
.original { display: grid; justify-content: start; align-content: start; gap: 0.1rem; text-align: start; }
.original:hover { border-color: var(--primary); }
.original small { color: var(--muted-foreground); }

.bench {
  display: grid;
  grid-template: "stage aside" auto "parts aside" 1fr / minmax(0, 1fr) 22.5rem;
  gap: 0.75rem 1.25rem;
  align-items: start;
}

/* The forecast stays in sight, as a draft's faults do, while the fields below the board are changed. */
.aside { grid-area: aside; position: sticky; top: 0.75rem; display: grid; gap: 0.75rem; }
.outlooks { display: grid; gap: 0.75rem; }
.outlooks > p { margin: 0; }
.parts { grid-area: parts; display: flex; flex-direction: column; gap: 0.75rem; }
.pair { display: grid; grid-template-columns: repeat(auto-fit, minmax(min(21rem, 100%), 1fr)); gap: 0.75rem; align-items: start; }

.tools { display: flex; flex-wrap: wrap; align-items: center; gap: 0.4rem; padding: 0.6rem 0.9rem; border-top: 1px solid var(--border); }
.standing { margin-inline-start: auto; }
.verdict { padding-block: 0.5rem; color: var(--good); }
.verdict.draft { position: sticky; top: 0.25rem; z-index: 1; border-color: var(--bad); background: color-mix(in srgb, var(--bad) 8%, var(--card)); color: var(--bad); }
.verdict p { margin: 0; font-weight: 600; }
.faults { max-height: 6rem; margin: 0; overflow-y: auto; padding-inline-start: 1.2rem; }
.faults li { margin: 0; }

@media (max-width: 62rem) {
  .bench { grid-template: "heading" "stage" "cards" "parts" "chart" / minmax(0, 1fr); }
  .aside, .outlooks { display: contents; }
  .outlooks > :global(:first-child) { grid-area: cards; }
  .outlooks > :global(:nth-child(2)) { grid-area: chart; width: min(31rem, 100%); }
}

@media (max-width: 599px) {
  .tools { gap: 0.3rem 0; }
  .tools .primary { width: 100%; }
  .tools :global(.ghost) { flex: 1; flex-direction: column; gap: 0.15rem; height: auto; padding: 0.4rem 0; font-size: 0.8rem; }
  .standing { width: 100%; text-align: center; }
}
