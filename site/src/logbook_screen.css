/* The chart is never narrower than the play screen's, so its lettering is never smaller. */
.logbook { display: grid; grid-template-columns: minmax(0, 1fr) clamp(22.5rem, 100% - 43.75rem, 31rem); gap: 0.75rem 1.25rem; align-items: start; }
.logbook > header { grid-column: 1 / -1; display: flex; flex-wrap: wrap; align-items: center; justify-content: space-between; gap: 0.5rem 1.5rem; }
.logbook > header p { margin: 0; }
.empty { grid-column: 1 / -1; padding: 4rem 1rem; }
.trips { --background: var(--card); max-height: 75vh; margin-inline: 0; border: 1px solid var(--border); border-radius: 12px; background: var(--card); }
.trips :global(table) { min-width: 0 !important; }
.trips .title { white-space: normal; overflow-wrap: anywhere; }
.row-link { display: flex; align-items: center; gap: 0.6rem; }
.ending { margin: 0 0 0.5rem; }

@media (max-width: 1023px) {
  .logbook { grid-template-columns: minmax(0, 1fr); }
  .panel { grid-row: 2; }
}

/* Here the table's rows become cards. */
@media (max-width: 48rem) {
  .trips { padding-inline: 0; }
  .trips > :global(label) { margin-inline: 0.7rem; }
  .trips :global(tr) { padding-inline: 0.7rem; }
}

@media not (max-width: 48rem) {
  .trips :global(tr > :nth-child(2)) { padding-inline-start: 0.75rem; }
  .trips :global(tr > :nth-child(3)) { padding-inline-start: 0; }
  .trips :global(tr > :last-child) { padding-inline-end: 0.5rem; }
}
