/* The urn and its gauges are in the top third of the stage, below any row that the buttons keep. */
.urn, .odds {
  --top-row: 0px;
  --jar-radius: min(9.8cqh, 13.5cqw, max(4cqh, (33cqh - var(--top-row)) / 2.7));
  --jar-middle: max(18.5cqh, var(--top-row) + var(--jar-radius) * 1.35);
}

.urn {
  position: absolute;
  top: calc(var(--jar-middle) - var(--jar-radius) * 1.35);
  left: calc(50% - var(--jar-radius) * 1.2);
  width: calc(var(--jar-radius) * 2.4);
  height: calc(var(--jar-radius) * 2.7);
}

.odds {
  position: absolute;
  inset: var(--jar-middle) 0 auto;
  translate: 0 -50%;
  display: grid;
  grid-template-columns: repeat(2, minmax(0, clamp(8rem, 26cqh, 13rem)));
  justify-content: center;
  gap: 1cqh calc(var(--jar-radius) * 2.7);
  margin: 0;
  padding: 0 0.4rem;
  font-size: clamp(0.7rem, min(2cqh, 3.2cqw), 1rem);
}

.gauge {
  display: grid;
  grid-template-columns: 1fr auto;
  align-items: baseline;
  gap: 0.2em;
  margin: 0;
  padding: 0.35em 0.6em 0.6em;
  border-radius: 0.6em;
  font-weight: 600;
  line-height: 1.2;
  white-space: nowrap;
  background: var(--shade);
}

.gauge small { color: var(--soft-ink); font-size: 0.82em; font-weight: 400; }
.gauge b { color: var(--ink); font-size: 1.15em; font-variant-numeric: tabular-nums; }
.bar { grid-column: 1 / -1; height: 0.45em; border-right: 2px solid var(--ink); background: #ffffff22; }
.bar span { display: block; height: 100%; background: currentColor; transition: width 0.15s; }

.progress { position: absolute; inset: 0 0 auto; height: 5px; background: #ffffff22; }
.progress span { display: block; height: 100%; background: var(--ink); transition: width 0.2s linear; }

.clock { position: absolute; top: 0.9rem; left: 1rem; display: grid; font-variant-numeric: tabular-nums; }
.clock b { font-size: clamp(1.5rem, 5.5cqmin, 2.75rem); line-height: 1.05; }
.clock small { color: var(--ink); }
.hurry b { color: #ffb27a; }

.tools { position: absolute; top: 0.8rem; right: 0.8rem; display: flex; gap: 0.25rem; }
.tools.low { top: auto; bottom: 0.8rem; border-radius: var(--radius); background: var(--shade); }
.tools button { color: var(--ink); font-size: 1.1rem; }
.tools .take-back { flex-direction: column; gap: 0; height: 2.75rem; padding: 0 0.4rem; font-size: 0.8rem; line-height: 1.25; }
.take-back small { display: flex; align-items: center; gap: 0.25em; color: inherit; font-size: 1em; font-weight: 700; }

.notice {
  position: absolute;
  top: 33cqh;
  left: 50%;
  translate: -50%;
  padding: 0.25em 0.9em;
  border-radius: 1em;
  color: var(--night);
  background: var(--ink);
  font-size: clamp(0.8rem, 2.2cqmin, 1.1rem);
  font-weight: 700;
  white-space: nowrap;
  box-shadow: 0 0 0 3px var(--night);
}

.count, .verdict {
  position: absolute;
  inset: 44% 0 auto;
  font: 700 24cqh/1 var(--font-heading);
  text-align: center;
  text-shadow: 0 0 0.12em var(--night), 0 0.03em 0.3em var(--night);
  animation: arrive 0.3s ease-out;
}

.verdict { padding: 0.4em 0; font-size: 9cqmin; background: color-mix(in srgb, var(--night) 85%, transparent); }

.briefing, .prize {
  position: absolute;
  left: 50%;
  translate: -50%;
  padding: 0.4em 0.8em;
  border-radius: 0.7em;
  line-height: 1.25;
  white-space: nowrap;
  font-variant-numeric: tabular-nums;
  background: color-mix(in srgb, var(--night) 90%, transparent);
}

.briefing { top: 40cqh; display: grid; font-size: clamp(0.85rem, 3cqmin, 1.4rem); text-align: center; }
.briefing > b { font-size: 1.2em; }
.briefing + .count { top: 54%; }

/* It's behind the ball and between the pads, where it hides nothing that's to come. */
.prize { bottom: 1.2cqh; display: flex; align-items: center; gap: 0.6em; font-size: clamp(0.8rem, 2.4cqmin, 1.2rem); }
.prize p { display: grid; }
.prize small { color: var(--soft-ink); }

@keyframes arrive { from { opacity: 0; } }

.pads span {
  position: absolute;
  bottom: 0.75rem;
  display: grid;
  place-items: center;
  width: 4rem;
  height: 4rem;
  border-radius: 50%;
  font-size: 2rem;
  background: var(--shade);
}

.pads span:first-child { left: 0.75rem; }
.pads span:last-child { right: 0.75rem; }
.pads .held { color: var(--night); background: var(--ink); }

/* The rules above put the clock and the buttons in the top corners, beside the gauges. On a small
   stage they'd run into the gauges, so it has one of the next two layouts, and never both:

                           width under 30rem   30rem to 35rem   35rem to 50rem
     height under 27.5rem  row                 columns          columns
     27.5rem to 36rem      row                 row              row
     36rem and over        row                 row              corners

   From 50rem wide, the corners are always clear of the gauges. From 36rem high, the gauges are low
   enough to pass under them, though below 35rem wide the buttons would still come near the urn.
   27.5rem is the shortest upright screen that the game promises to fit, and 30rem is the narrowest
   sideways one. layout.tests tries both sides of each of these sizes. */

/* The clock and the buttons keep a row of their own along the top, with the urn below it. */
@container (width < 30rem)
    or ((width < 35rem) and (height >= 27.5rem))
    or ((width < 50rem) and (27.5rem <= height < 36rem)) {
  :global(.in-race) :is(.urn, .odds) { --top-row: 3.25rem; }
  .clock { top: 0.5rem; }
  .clock small { line-height: 1.2; }
  .tools { top: 6px; }
}

/* A sideways phone has no height for that, so they keep a column at each side instead. */
@container (30rem <= width < 50rem) and (height < 27.5rem) {
  :global(.in-race) .odds { padding-inline: 5.5rem; }
  .clock { top: 0.5rem; }
  .clock small { line-height: 1.2; }
  .tools { top: 6px; flex-direction: column-reverse; align-items: end; gap: 0; }

  /* Below 40rem the gauges come right up to the columns, so the row count wraps to fit its own. */
  @container (width < 40rem) {
    .clock small { max-width: 4.25rem; text-wrap: balance; }
  }
}

/* A gauge's count goes on a second line wherever "Yellow 100 beads" and its odds wouldn't fit on
   one. That's below 26rem wide, and below 35rem if the type has grown with the stage's height, or
   the columns have taken some of its width. */
@container (width < 26rem)
    or ((width < 35rem) and (height >= 36rem))
    or ((30rem <= width < 35rem) and (height < 27.5rem)) {
  .gauge { align-items: center; }
  .gauge small { display: block; }
}

/* Above the title on a small phone, the stage is this short, and only has room for the odds. */
@container (height < 18rem) {
  .gauge small { display: none; }
}
