.results { position: absolute; inset: 0; display: grid; align-content: safe center; overflow-y: auto; background: var(--dusk); }
.sheet { display: grid; grid-template-columns: minmax(0, 1fr); gap: 1.1rem; width: 100%; max-width: 72rem; margin: 0 auto; padding: 1.5rem clamp(1rem, 4vw, 3rem); }
.sheet header { display: flex; flex-wrap: wrap; align-items: center; justify-content: space-between; gap: 1rem; }
.sheet hgroup p { color: var(--soft-ink); font-size: 1rem; }
.sheet hgroup :is(.leg, .practice) { font-size: 0.875rem; font-weight: 600; }
.sheet footer .hint { margin-right: auto; }
.sheet h1 { font-size: clamp(1.8rem, 6vmin, 2.8rem); }
