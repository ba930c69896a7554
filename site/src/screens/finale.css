.legs { padding: 0.25rem clamp(0.5rem, 2.5vw, 1rem) 0.7rem; border-radius: var(--radius); background: var(--raised); }
.legs table { width: 100%; table-layout: fixed; }
.legs :is(th, td) { padding: 0.4rem 0; border-color: var(--line); }
.legs :is(th, td):not(:first-child) { text-align: end; font-variant-numeric: tabular-nums; }
.legs th { border: none; color: var(--soft-ink); box-shadow: 0 1px #79787f; }
.legs td:last-child { font-weight: 700; }
