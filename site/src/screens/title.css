/* The title's panel is beside the stage, or below it on an upright screen. */
:global(main) { --title-width: min(28rem, 52vw); }
:global(.at-title .stage) { left: var(--title-width); }

.title {
  position: absolute;
  inset: 0 auto 0 0;
  width: var(--title-width);
  display: grid;
  align-content: safe center;
  gap: 1.25rem;
  padding: 1.5rem clamp(1.25rem, 3vw, 2.5rem);
  overflow-y: auto;
  font-size: 1rem;
  background: var(--dusk);
}

.title h1 { font-size: clamp(1.6rem, 6.5vmin, 3.3rem); line-height: 1.04; }
.title .lead { font-size: 1.12em; }
kbd { border-radius: 4px; color: var(--ink); border-color: var(--line); }

.start { display: grid; grid-template-columns: auto 1fr auto; align-items: center; gap: 0.75rem 0.6rem; }
.ways { grid-column: 1 / -1; display: flex; gap: 0.6rem; }
.ways button { flex: auto; min-height: 3.25rem; padding-inline: 0.5rem; font-size: 1.125rem; }
.start .hint { grid-column: 1 / -1; }
.start .danger { color: #ff9aa6; }

.spectrum {
  color: transparent;
  background: linear-gradient(90deg, #ff5468 10%, #ffcb3d 38%, #2fcf8b 62%, #4aa8ff 90%);
  background-clip: text;
}

.surfaces { display: grid; grid-template-columns: 1fr 1fr; gap: 0.7rem 0.5rem; margin: 0; padding: 0; }
.surfaces li { display: flex; align-items: center; gap: 0.55rem; margin: 0; }

@media (height < 42rem) {
  .title { gap: 0.55rem; padding-block: 0.5rem; font-size: 0.8rem; }
  .start { row-gap: 0.5rem; }
  .ways button { min-height: 2.5rem; }
  .surfaces { row-gap: 0.3rem; }
}

@media (orientation: portrait) {
  :global(.at-title .stage) { inset: 0 0 62% 0; }
  .title { inset: 38% 0 0; width: auto; gap: 1.4vh; padding-block: 0.75rem; font-size: clamp(0.8rem, 1.9vh, 1.15rem); }
}
