.pause { width: 18rem; text-align: center; background: var(--panel); }
.pause .stack { --gap: 0.6rem; }
.pause button { width: 100%; min-height: 2.6rem; }

/* As on the stage, a thumb that waits on the backdrop mustn't be taken for a scroll, unless the
   dialog has to scroll. */
@media (height >= 20rem) {
  .pause { touch-action: none; }
}
