.my-webs { display: grid; gap: 0.75rem; }
.my-webs > header { display: flex; align-items: center; justify-content: space-between; gap: 1rem; }
h2 { margin: 0; font-family: var(--font-heading); font-size: 1.35rem; }
ul { display: grid; grid-template-columns: repeat(auto-fill, minmax(min(23rem, 100%), 1fr)); gap: 0.75rem; margin: 0; padding: 0; outline: none; list-style: none; }
.own-web { display: flex; flex-direction: column; gap: 0.15rem; margin: 0; }
.summary { margin: 0; color: var(--muted-foreground); font-size: 0.85rem; }
.row { --gap: 0.2rem; margin-top: auto; padding-top: 0.4rem; }
.empty { padding: 4rem 1rem; }
