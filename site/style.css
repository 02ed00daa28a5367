@import "stet/look";

@palette { color: #b8431f; gray: warm }

:root {
  --font-heading: "Iowan Old Style", "Palatino Linotype", Palatino, Charter, Georgia, serif;
  --radius: 10px;

  /* The cloth stays pale in the dark, since the ants on it are black. */
  --cloth: light-dark(#fffaf0, #e6dcc8);
  --ink: #2a1e16;
  --paper: light-dark(#f6eedf, #1d1815);
  --good: light-dark(#1a6e3c, #6fd396);
  --bad: light-dark(#a83a17, #ff9d7d);
  --crumb: light-dark(#a8650f, #f0b65c);
  --band: light-dark(#fbe7c2, #3a2e1e);
  --odd-band: light-dark(#f6d29c, #544023);
}

.soft { --rubber: #f9c116; }
.firm { --rubber: #ea7a2a; }
.stiff { --rubber: #8d4a2f; }

html, body { background: var(--paper); }

/* The board's height follows its width, so a short window gets a narrower page. */
.page { max-width: clamp(70rem, 173vh + 3.5rem, 104rem); margin: 0 auto; padding: 0.75rem 1.25rem 1rem; }

.masthead { display: flex; flex-wrap: wrap; align-items: center; gap: 0.5rem 1.5rem; margin-bottom: 0.75rem; }
.masthead h1 { margin: 0; font-size: 1.7rem; letter-spacing: -0.01em; }
.screens { margin-inline-start: auto; }
[role=tabpanel] { padding: 0; }

.play {
  display: grid;
  grid-template: "stage briefing" auto "stage side" 1fr / minmax(0, 1fr) 22.5rem;
  gap: 0.75rem 1.25rem;
  align-items: start;
}

.briefing { grid-area: briefing; display: flex; flex-wrap: wrap; align-items: baseline; justify-content: space-between; gap: 0.2rem 0.5rem; }
.briefing h2 { margin: 0; font-family: var(--font-heading); font-size: 1.35rem; }
.own-title { min-width: 0; white-space: pre-wrap; overflow-wrap: anywhere; }
.brief { width: 100%; margin: 0; line-height: 1.45; }

.stage {
  position: relative;
  grid-area: stage;
  overflow: clip;
  border: 1px solid var(--border);
  border-radius: 16px;
  background: var(--card);
  box-shadow: 0 8px 24px -14px rgb(70 40 10 / 0.45);
}

.side { grid-area: side; display: grid; gap: 0.75rem; }

.panel { padding: 0.7rem 0.8rem; border: 1px solid var(--border); border-radius: 12px; background: var(--card); }
.panel h3 { display: flex; flex-wrap: wrap; align-items: baseline; gap: 0 0.35rem; margin: 0 0 0.4rem; font-size: 1rem; }
.panel h3 small { overflow-wrap: anywhere; color: var(--muted-foreground); font-weight: 400; }
.panel h3 .badge { margin-inline-start: auto; }

.rubber-key { display: flex; flex-wrap: wrap; gap: 0.1rem 1.5rem; margin: 0; padding: 0.45rem 1rem; border-top: 1px solid var(--border); color: var(--muted-foreground); font-size: 0.85rem; list-style: none; }
.rubber-key li { margin: 0; }
.rubber-key li::before { content: ""; display: inline-block; width: 1.6rem; height: 0.55rem; margin-inline-end: 0.45rem; border-radius: 3px; background: var(--rubber); }
.rubber-key strong { color: var(--foreground); text-transform: capitalize; }

@media (max-width: 62rem) {
  .play { grid-template: "briefing" "stage" "side" / minmax(0, 1fr); }
  .side { grid-template-columns: repeat(auto-fit, minmax(min(20rem, 100%), 1fr)); align-items: start; }
}

/* The title and the help share the first row, and the screens and the webs have one each. */
@media (max-width: 599px) {
  .screens { order: 1; justify-content: space-between; width: 100%; }
  .masthead > button { margin-inline-start: auto; }
  .page { padding-inline: 0.7rem; }
  .masthead { gap: 0.5rem; }
  .masthead h1 { font-size: 1.35rem; }
}
