.help { width: min(38rem, 100% - 2rem); max-width: none; line-height: 1.5; }
.help h2 { outline: none; font-family: var(--font-heading); font-size: 1.4rem; }
.help h3 { margin: 1.1rem 0 0; font-size: 1rem; }
.help p, .help ul { margin: 0.5rem 0 0; color: var(--foreground); }
.help li + li { margin-top: 0.35rem; }
