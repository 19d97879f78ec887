@import "stet/look";

@palette { color: #2f6b3a; gray: warm }

:root {
  --font-size: 15px;
  --font-heading: "Iowan Old Style", "Palatino Linotype", Palatino, Georgia, serif;
  --radius: 10px;
  --paper: #fffdf6;
  --lift: 0 1px 2px #4a3b1420, 0 6px 20px #4a3b1418;
  --duckling: #f5c211;
  --safe: #2c8547;
  --alarm: #cf3626;
}

html, body { background: #f5efdc; }
h1, h2, p { margin: 0; }
h1 { font-size: clamp(1.35rem, 3vw, 2rem); color: #24502c; }
h1 em { font-weight: 400; font-size: 0.75em; }
h2 { font-family: var(--font-heading); font-size: 1.5rem; letter-spacing: -0.01em; }
h2 small { font: 0.85rem var(--font-sans); color: var(--muted-foreground); }

main {
  display: grid;
  grid-template-columns: minmax(0, 1fr);
  gap: 0.75rem;
  max-width: clamp(900px, 200dvh, 1400px);
  margin: 0 auto;
  padding: 0.75rem 1rem;
  background: none;
}

main > header { display: flex; flex-wrap: wrap; align-items: center; justify-content: space-between; gap: 0.5rem; }
main > header h1 { flex: 1; }
main > footer { text-align: center; }

.slow { gap: 0.25rem; padding-inline: 0.45rem; }

/* The title makes room for Slow and Sound, since a third row would push Go! off the screen. */
@media (width < 360px) {
  h1 { font-size: 1.15rem; }
  .slow { font-size: 0.85rem; }
}

.stage { position: relative; display: grid; grid-template-columns: minmax(0, 1fr); gap: 0.75rem; }
.frame, .note { border-radius: 16px; background: var(--paper); box-shadow: var(--lift); }
.frame { overflow: hidden; align-self: start; }
.frame canvas { display: block; width: 100%; aspect-ratio: 2; touch-action: manipulation; scroll-margin-top: 2px; }
.frame canvas.guessing { cursor: ew-resize; touch-action: none; }

/* This lies on the sky, where it moves nothing and hides no traffic. A tap on it still makes the call. */
.sky-note { position: relative; z-index: 1; }

.waiting-change {
  position: absolute;
  top: max(1px, 1.5vmin - 4px);
  right: 0.6em;
  max-width: max(75%, 100% - 5em);
  padding: 0.1em 0.6em;
  border-radius: 0.8em;
  background: var(--paper);
  font-size: clamp(0.7rem, 2.6vmin, 1rem);
  font-weight: 600;
  line-height: 1.1;
  pointer-events: none;
}

.note { display: flex; flex-direction: column; gap: 0.5rem; padding: 0.9rem 1.15rem; }
.note ul { margin: 0; padding: 0; list-style: none; }
.note footer { display: flex; flex-wrap: wrap; align-items: center; justify-content: start; gap: 0.6rem; margin: auto 0 0; padding-top: 0.2rem; }
.stage footer button { min-width: 5.8rem; min-height: 2.6rem; font-size: 1rem; }
[role="timer"] { margin-left: auto; font-variant-numeric: tabular-nums; }

/* The picture is twice as wide as it's high, and gets only the height that the header and the controls leave. */
.stage { --height-taken: 72px; --widest-picture: calc(2 * (100dvh - var(--height-taken))); }

@media (width < 800px) {
  .stage { --height-taken: 108px; }
}

/* A touch screen's buttons are taller, so the space around them gives way, and the header takes no more. */
@media (width < 800px) and (pointer: coarse) {
  main { padding-top: 0.25rem; }
  main > header { row-gap: 0; }
}

/* The prompt lies on the meadow where that leaves the road clear, and otherwise beside the picture or below it. */
@media (orientation: landscape) {
  .stage { grid-template-columns: minmax(0, var(--widest-picture)) 15rem; justify-content: center; }
  .prompt { align-self: start; }
}

@media (width >= 1200px) and (height >= 730px) {
  main { max-width: min(200dvh - 240px, 1500px); }
  .stage { grid-template-columns: minmax(0, 1fr); }
  .prompt { position: absolute; left: 1rem; bottom: 3.2rem; width: 35%; max-width: 28rem; }
}

/* A phone gets as close a look at the traffic as keeps the path in sight, and then follows the ducks to the pond. */
@media (width < 700px) and (orientation: portrait) {
  main { padding-inline: 0.5rem; }
  .stage { --height-taken: 360px; }
  .frame { container-type: inline-size; }
  .stage:not(.over) canvas { width: calc(100% / var(--share-with-path)); max-width: max(240px, var(--widest-picture)); margin-inline: auto; }
  .stage.crossing canvas { translate: min(0px, 100cqw - 100%); transition: translate 1s 0.8s; }
  .stage.crossing.slowed canvas { transition: translate 2s 1.6s; }
  .prompt footer .primary { flex: 1; min-height: 3.4rem; }
}

@media (width >= 700px) {
  .stage.over { grid-template-columns: minmax(0, 1.15fr) minmax(0, 1fr); }
  .report { padding: 1.4rem 1.6rem; gap: 0.8rem; }
  .report h2 { font-size: 1.9rem; }
}

.note > header { display: flex; flex-wrap: wrap; align-items: baseline; justify-content: space-between; gap: 0.3rem 1rem; }
.legend { display: flex; flex-wrap: wrap; gap: 0 1rem; font-size: 0.82rem; }
.legend li { display: flex; align-items: center; gap: 0.35rem; margin: 0; }
.legend li::before { content: ""; width: 1.2em; height: 0.75em; border-radius: 2px; background: var(--key); }
.legend .round::before { width: 0.75em; border-radius: 50%; }

/* Start has to fit on the screen with Slow and Sound. On a narrow one, the welcome takes a line more. */
@media (height < 500px) or ((width < 430px) and (height < 640px)) {
  .prompt { gap: 0.3rem; padding-block: 0.5rem; }
  .prompt h2 { font-size: 1.2rem; }
  .prompt p { font-size: 0.9375rem; }
}

/* A question's card is tighter than the others, so that its buttons fit below the picture or beside it. So are all of the eye test's. */
.prompt:is(.question, .testing *) { gap: 0.25rem; padding-block: 0.6rem; }
.prompt:is(.question, .testing *) h2 { font-size: 1.2rem; }
.prompt:is(.question, .testing *) p { font-size: 0.9rem; }
.prompt:is(.question, .testing *) footer .primary { min-height: 2.6rem; }
.testing .hint { margin-left: 0.4rem; color: var(--muted-foreground); }

@media (width < 400px) or (height < 360px) {
  .prompt:is(.question, .testing *) { padding: 0.5rem 0.7rem; }
  .prompt:is(.question, .testing *) h2 { font-size: 1rem; }
  .prompt:is(.question, .testing *) p { font-size: 0.8rem; line-height: 1.25; }
}
