.panel { outline: none; }
input, select { width: 100%; min-width: 0; }
input, select, button { scroll-margin-top: 9rem; } /* A draft's faults may be stuck there. */
input:out-of-range { border-color: var(--bad); color: var(--bad); }

.heading { display: grid; grid-template-columns: minmax(0, 1fr) 6rem; gap: 0.6rem; }
.heading label { margin: 0; }
.par { grid-column: 1 / -1; display: grid; grid-template-columns: 4.5rem minmax(0, 1fr); align-items: start; gap: 0.6rem; }
.par-note { align-self: end; margin: 0; overflow-wrap: anywhere; color: var(--muted-foreground); font-size: 0.85rem; line-height: 1.3; }
.par-note.refused { color: var(--bad); }

.part, .captions { display: grid; grid-template-columns: var(--columns) 2.25rem; align-items: center; gap: 0.3rem; margin-bottom: 0.3rem; }
.captions { align-items: end; color: var(--muted-foreground); font-size: 0.78rem; line-height: 1.2; }
.knots { --columns: 1.2rem repeat(3, minmax(0, 1fr)); }
.spans { --columns: minmax(0, 1fr) 5.2rem 2.5rem; }
.ants { --columns: 2.6rem repeat(4, minmax(0, 1fr)); }
.part input[type=checkbox] { justify-self: center; width: 1.25rem; height: 1.25rem; margin: 0; }

.name { color: color-mix(in srgb, var(--ant) 75%, var(--foreground)); }
.measure { font-variant-numeric: tabular-nums; }
.growth { color: var(--bad); font-size: 0.85rem; }

footer { display: flex; flex-wrap: wrap; align-items: center; gap: 0.4rem; margin-top: 0.5rem; }
footer select { width: 4rem; }

@media (max-width: 599px) {
  .ants input { padding-inline: 0.3rem; appearance: textfield; }
  .ants input::-webkit-inner-spin-button { appearance: none; }
  .ants select { padding-inline: 0.35rem 1.5rem; }
  .ants { --columns: 2.4rem repeat(2, minmax(0, 1fr)) minmax(3.3rem, 1.2fr) minmax(2.3rem, 0.85fr); }
}
