.roster { display: grid; gap: 0.4rem; margin: 0; padding: 0; list-style: none; }

.ant-card {
  display: grid;
  grid-template: "portrait who strength" "portrait meter meter" "portrait outlook outlook" / 2.6rem 1fr auto;
  gap: 0.15rem 0.5rem;
  width: 100%;
  padding: 0.4rem 0.7rem 0.4rem 0.4rem;
  border: 1px solid var(--border);
  border-radius: 12px;
  background: var(--card);
  color: inherit;
  text-align: start;
}
.ant-card[aria-pressed=true] { border-color: var(--ant); box-shadow: 0 0 0 1px var(--ant); }

.portrait { grid-area: portrait; align-self: center; width: 2.6rem; height: 2.6rem; border-radius: 50%; background: var(--cloth); }
.who { grid-area: who; color: var(--muted-foreground); }
.who strong { color: var(--foreground); }
.strength { grid-area: strength; color: var(--muted-foreground); font-variant-numeric: tabular-nums; }
.meter { grid-area: meter; height: 4px; border-radius: 2px; background: var(--border); }
.meter span { display: block; height: 100%; border-radius: 2px; background: var(--ant); }
.outlook { grid-area: outlook; color: var(--bad); font-size: 0.85rem; font-weight: 500; }
.outlook.good { color: var(--good); }
