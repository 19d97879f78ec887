/* The picture is twice as wide as it's high, and gets only the height that's left after --height-taken. */
.stage {
  /* The page's padding (12), a header of one row (43), the gap under it (12), and 5 to spare. */
  --height-taken: 72px;
  --widest-picture: calc(2 * (100dvh - var(--height-taken)));
  position: relative;
  display: grid;
  grid-template-columns: minmax(0, 1fr);
  gap: 0.75rem;
}

@media (width < 800px) {
  /* The padding and a header of two rows (92 in all), the gap (12), and 4 to spare. */
  .stage { --height-taken: 108px; }
}

.frame { overflow: hidden; align-self: start; }
.stage :global(footer button) { min-width: 5.8rem; min-height: 2.6rem; font-size: 1rem; }

/* The prompt goes below the picture, or beside it on a screen that's wider than it's high. */
@media (orientation: landscape) {
  .stage { grid-template-columns: minmax(0, var(--widest-picture)) 15rem; justify-content: center; }
  .stage > :global(.prompt) { align-self: start; }
}

/* On a large screen it lies on the meadow, where it leaves the road clear. */
@media (width >= 1200px) and (height >= 730px) {
  .stage { grid-template-columns: minmax(0, 1fr); }
  .stage > :global(.prompt) { position: absolute; left: 1rem; bottom: 3.2rem; width: 35%; max-width: 28rem; }
}

/* The report goes beside the picture wherever there's room. */
@media (width >= 700px) {
  .stage.over { grid-template-columns: minmax(0, 1.15fr) minmax(0, 1fr); }
}

/* An upright phone gets as close a look at the traffic as keeps the path in sight, and then follows the ducks to the pond. */
@media (width < 700px) and (orientation: portrait) {
  /* Those 108, a roll call of two lines (58), another gap (12), the prompt with Go! (178), and 4 more to spare. */
  .stage { --height-taken: 360px; }
  .frame { container-type: inline-size; }
  .stage:not(.over) :global(canvas) { width: calc(100% / var(--share-with-path)); max-width: max(240px, var(--widest-picture)); margin-inline: auto; }
  .stage.crossing :global(canvas) { translate: min(0px, 100cqw - 100%); transition: translate 1s 0.8s; }
  .stage.crossing.slowed :global(canvas) { transition: translate 2s 1.6s; }
}

/* This lies on the sky, where it moves nothing and hides no traffic. A tap on it still makes the call. */
.sky-note { position: relative; z-index: 1; }

.waiting-change {
  position: absolute;
  top: max(1px, 1.5vmin - 4px);
  right: 0.6em;
  max-width: max(75%, 100% - 5em);
  padding: 0.1em 0.6em;
  border-radius: 0.8em;
  background: var(--paper);
  font-size: clamp(0.7rem, 2.6vmin, 1rem);
  font-weight: 600;
  line-height: 1.1;
  pointer-events: none;
}
