/* Its height is fixed, so that the chart stays still under the pointer as the words change. */
.story { display: grid; align-content: center; min-height: 2lh; font-size: clamp(0.95rem, 2.6vmin, 1.25rem); }

.chart { display: grid; grid-template-columns: minmax(0, 1fr) 6.2rem; gap: 0.4rem 0.6rem; }
.chart h2 { grid-column: 1 / -1; margin-top: 0.6rem; color: var(--soft-ink); font: 400 0.85rem/1.3 var(--font-sans); letter-spacing: 0; text-wrap: wrap; }
.chart h2:first-child { margin-top: 0; }

canvas { width: 100%; cursor: crosshair; touch-action: pan-y; }
.ribbons { height: clamp(10rem, 29vh, 24rem); animation: unroll 1.2s ease-out; }
.map { height: clamp(3rem, 8vh, 5rem); animation: unroll 1.2s ease-out; }

@keyframes unroll {
  from { clip-path: inset(0 100% 0 0); }
  to { clip-path: inset(0); }
}

/* Each label is as tall as its ribbon's end. The gap is the one in ribbons.stet. */
.shares { display: flex; flex-direction: column; gap: 12px; margin: 0; padding: 0; line-height: 1; }
.shares li { display: flex; flex-basis: 0; align-items: center; gap: 0.3em; min-height: 0; margin: 0; }

.stretches { display: flex; }

.stretches button {
  display: flex;
  flex-direction: column;
  justify-content: end;
  gap: 0.15rem;
  min-width: 1.2rem;
  height: auto;
  padding: 0.2rem 1px 0;
  border-radius: 4px 4px 0 0;
  color: var(--soft-ink);
  font-size: clamp(0.62rem, 1.6vw, 0.875rem);
  text-align: center;
}

.stretches b { font-weight: inherit; }
.stretches small { color: inherit; font-size: 0.85em; white-space: nowrap; }
.stretches .column { width: 100%; min-height: 2px; border-radius: 3px 3px 0 0; background: var(--line); }
.stretches [aria-pressed="true"] { color: var(--ink); font-weight: 700; background: none; }
.stretches [aria-pressed="true"] .column { background: var(--ink); }

.snowball { display: grid; grid-template-columns: repeat(3, minmax(0, 1fr)); gap: 0.75rem; }
.snowball figure { display: grid; grid-template-columns: minmax(0, 1fr) auto; gap: 0.4rem; margin: 0; }
.snowball figcaption { grid-column: 1 / -1; margin: 0; color: var(--soft-ink); font-size: 0.85rem; }
.snowball canvas { height: clamp(9rem, 26vh, 18rem); cursor: auto; touch-action: auto; animation: unroll 1.2s ease-out; }
.snowball .shares { font-size: 0.8rem; }

@media (width < 40rem) {
  .chart { grid-template-columns: minmax(0, 1fr) 4.2rem; column-gap: 0.4rem; }
  .story { min-height: 4lh; }
  .shares { font-size: 0.75rem; }

  /* With no room beside three sets of ribbons, their labels go below them. */
  .snowball { gap: 0.3rem; }
  .snowball figure { grid-template-columns: minmax(0, 1fr); }
  .snowball .shares { display: grid; gap: 0.3rem; }
}
