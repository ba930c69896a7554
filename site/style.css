@import "stet/look";

@palette { color: #8f7bff; buttons: ink }

:root {
  --night: #0d0b24;
  --panel: #151233;
  --ink: #f4efff;
  --soft-ink: #bdb3e0;
  --radius: 12px;
  --font-heading: "Iowan Old Style", "Palatino Linotype", Palatino, Georgia, serif;
}

body { margin: 0; background: var(--night); }
main { position: fixed; inset: 0; overflow: hidden; color: var(--ink); background: var(--night); outline: none; }
h1, h2, p { margin: 0; }
input, :where(main) button:not(.primary, .ghost, .plain) { background-color: #2c2663; }
kbd { border-radius: 4px; color: var(--ink); border-color: #5d5296; }

/* The stage is the canvas and all that's laid over it, which is sized by the stage. */
.stage { position: absolute; inset: 0; container-type: size; user-select: none; -webkit-user-select: none; }
.wheel, .scene { position: absolute; inset: 0; width: 100%; height: 100%; }

/* A browser that took a finger for a scroll would take the steering finger with it. */
.stage { touch-action: none; }

/* That goes for a thumb that waits on the pause's backdrop too, unless the dialog has to scroll. */
@media (height >= 20rem) {
  .pause { touch-action: none; }
}

/* Only the wheel and the buttons take a press, so that one anywhere else goes through and steers. */
.stage { pointer-events: none; }
.wheel, .stage button { pointer-events: auto; }

/* Toasts and Stet's own notices would cover the pads, so they wait for the results or the title. */
.in-race .toasts, .in-race ~ #notices { display: none; }

/* A failed save's toast is low enough to clear the title's buttons, and has Dismiss in place of ×. */
.toast:has(button + .toast-dismiss) { padding-block: 0.2rem; line-height: 1.2; }
.toast button + .toast-dismiss { display: none; }

.hint { color: var(--soft-ink); font-size: 0.875rem; }
.with-touch { display: none; }

@media (pointer: coarse) {
  .with-keys { display: none; }
  .with-touch { display: block; }
}

.pause { width: 18rem; text-align: center; background: var(--panel); }
.pause .stack { --gap: 0.6rem; }
.pause button { width: 100%; min-height: 2.6rem; }

/* The title's panel is beside the stage, or below it on an upright screen. */
main { --title-width: min(28rem, 52vw); }
.at-title .stage { left: var(--title-width); }

.title {
  position: absolute;
  inset: 0 auto 0 0;
  width: var(--title-width);
  display: grid;
  align-content: safe center;
  gap: 1.25rem;
  padding: 1.5rem clamp(1.25rem, 3vw, 2.5rem);
  overflow-y: auto;
  font-size: 1rem;
  background: linear-gradient(#1b1646, var(--night));
}

.title h1 { font-size: clamp(1.6rem, 6.5vmin, 3.3rem); line-height: 1.04; }
.title .lead { font-size: 1.12em; }

.start { display: grid; grid-template-columns: auto 1fr auto; align-items: center; gap: 0.75rem 0.6rem; }
.ways { grid-column: 1 / -1; display: flex; gap: 0.6rem; }
.ways button { flex: auto; min-height: 3.25rem; padding-inline: 0.5rem; font-size: 1.125rem; }
.start .hint { grid-column: 1 / -1; }
.start .danger { color: #ff9aa6; }

.spectrum {
  color: transparent;
  background: linear-gradient(90deg, #ff5468 10%, #ffcb3d 38%, #2fcf8b 62%, #4aa8ff 90%);
  background-clip: text;
}

.surfaces { display: grid; grid-template-columns: 1fr 1fr; gap: 0.7rem 0.5rem; margin: 0; padding: 0; }
.surfaces li { display: flex; align-items: center; gap: 0.55rem; margin: 0; }
.swatch { flex: none; width: 1.9em; height: 1.9em; border-radius: 0.35em; }
.swatch polyline { fill: none; stroke: #ffffffcc; stroke-width: 0.07; stroke-linecap: round; stroke-linejoin: round; }

@media (height < 42rem) {
  .title { gap: 0.55rem; padding-block: 0.5rem; font-size: 0.8rem; }
  .start { row-gap: 0.5rem; }
  .ways button { min-height: 2.5rem; }
  .surfaces { row-gap: 0.3rem; }
}

@media (orientation: portrait) {
  .at-title .stage { inset: 0 0 62% 0; }
  .title { inset: 38% 0 0; width: auto; gap: 1.4vh; padding-block: 0.75rem; font-size: clamp(0.8rem, 1.9vh, 1.15rem); }
}

.results { position: absolute; inset: 0; display: grid; align-content: safe center; overflow-y: auto; background: linear-gradient(#1b1646, var(--night)); }
.sheet { display: grid; grid-template-columns: minmax(0, 1fr); gap: 1.1rem; width: 100%; max-width: 72rem; margin: 0 auto; padding: 1.5rem clamp(1rem, 4vw, 3rem); }
.sheet header { display: flex; flex-wrap: wrap; align-items: center; justify-content: space-between; gap: 1rem; }
.sheet hgroup p { color: var(--soft-ink); font-size: 1rem; }
.sheet hgroup :is(.leg, .practice) { font-size: 0.875rem; font-weight: 600; }
.sheet footer .hint { margin-right: auto; }
.sheet h1 { font-size: clamp(1.8rem, 6vmin, 2.8rem); }

.legs { padding: 0.25rem clamp(0.5rem, 2.5vw, 1rem) 0.7rem; border-radius: var(--radius); background: #ffffff0f; }
.legs table { width: 100%; table-layout: fixed; }
.legs :is(th, td) { padding: 0.4rem 0; border-color: #5d5296; }
.legs :is(th, td):not(:first-child) { text-align: end; font-variant-numeric: tabular-nums; }
.legs th { border: none; color: var(--soft-ink); box-shadow: 0 1px #79787f; }
.legs td:last-child { font-weight: 700; }
