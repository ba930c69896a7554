.handover { display: grid; grid-template-columns: repeat(auto-fit, minmax(min(17rem, 100%), 1fr)); gap: 0.75rem; }
section { display: grid; align-content: space-between; gap: 0.5rem; padding: 0.8rem 1rem; border-radius: var(--radius); background: var(--raised); }
h2 { font-size: 1.1rem; }

.beads { display: grid; grid-template-columns: repeat(12, minmax(0, 2rem)); gap: 0.25rem; }
.beads span { aspect-ratio: 1; border-radius: 50%; background-image: radial-gradient(circle at 35% 30%, #ffffff99, transparent 45%); }
.memory p { color: var(--soft-ink); }
.memory b { color: var(--ink); }

.sum { display: grid; grid-template-columns: 1fr auto; gap: 0.1rem 0; margin: 0; font-variant-numeric: tabular-nums; }
.sum dt { margin: 0; color: var(--soft-ink); font-size: 1em; font-weight: 400; }
.sum dd { margin: 0; text-align: right; }
.sum .total { padding-top: 0.15rem; border-top: 1px solid var(--line); color: var(--ink); font-weight: 700; }
