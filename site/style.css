/* What the screens share. Each has the rest of its styles beside it, in src/screens. */
@import "stet/look";

@palette { color: #8f7bff; buttons: ink }

:root {
  /* The canvases have these three in src/picture/palette.stet, and a test keeps them the same. */
  --night: #0d0b24;
  --panel: #151233;
  --ink: #f4efff;

  --soft-ink: #bdb3e0;
  --line: #5d5296;

  /* The backgrounds of a whole screen, of a box on it, and of a figure over the scene. */
  --dusk: linear-gradient(#1b1646, var(--night));
  --raised: #ffffff0f;
  --shade: color-mix(in srgb, var(--night) 72%, transparent);

  --radius: 12px;
  --font-heading: "Iowan Old Style", "Palatino Linotype", Palatino, Georgia, serif;
}

body { margin: 0; background: var(--night); }
main { position: fixed; inset: 0; overflow: hidden; color: var(--ink); background: var(--night); outline: none; }
h1, h2, p { margin: 0; }
input, :where(main) button:not(.primary, .ghost, .plain) { background-color: #2c2663; }

/* The stage is the canvas and all that's laid over it, which is sized by the stage. */
.stage { position: absolute; inset: 0; container-type: size; user-select: none; -webkit-user-select: none; }
.wheel, .scene { position: absolute; inset: 0; width: 100%; height: 100%; }

/* A browser that took a finger for a scroll would take the steering finger with it. */
.stage { touch-action: none; }

/* Only the wheel and the buttons take a press, so that one anywhere else goes through and steers. */
.stage { pointer-events: none; }
.wheel, .stage button { pointer-events: auto; }

/* Toasts and Stet's own notices would cover the pads, so they wait for the results or the title. */
.in-race .toasts, .in-race ~ #notices { display: none; }

/* A failed save's toast is low enough to clear the title's buttons, and has Dismiss in place of ×. */
.toast:has(button + .toast-dismiss) { padding-block: 0.2rem; line-height: 1.2; }
.toast button + .toast-dismiss { display: none; }

.hint { color: var(--soft-ink); font-size: 0.875rem; }
.with-touch { display: none; }

@media (pointer: coarse) {
  .with-keys { display: none; }
  .with-touch { display: block; }
}
