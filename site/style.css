@import "stet/look";

@palette { color: #2f6b3a; gray: warm }

:root {
  --font-size: 15px;
  --font-heading: "Iowan Old Style", "Palatino Linotype", Palatino, Georgia, serif;
  --radius: 10px;
  --paper: #fffdf6;
  --lift: 0 1px 2px #4a3b1420, 0 6px 20px #4a3b1418;
  --duckling: #f5c211;
  --safe: #2c8547;
  --alarm: #cf3626;
}

html, body { background: #f5efdc; }
h1, h2, p { margin: 0; }
h1 { font-size: clamp(1.35rem, 3vw, 2rem); color: #24502c; }
h1 em { font-weight: 400; font-size: 0.75em; }
h2 { font-family: var(--font-heading); font-size: 1.5rem; letter-spacing: -0.01em; }
h2 small { font: 0.85rem var(--font-sans); color: var(--muted-foreground); }

/* The page is a column. Its width goes by the screen's height, since the picture has to fit that. */
main {
  display: grid;
  grid-template-columns: minmax(0, 1fr);
  gap: 0.75rem;
  max-width: clamp(900px, 200dvh, 1400px);
  margin: 0 auto;
  padding: 0.75rem 1rem;
  background: none;
}

main > footer { text-align: center; }

/* These are the large screen and the upright phone of src/views/stage.css. */
@media (width >= 1200px) and (height >= 730px) {
  main { max-width: min(200dvh - 240px, 1500px); }
}

@media (width < 700px) and (orientation: portrait) {
  main { padding-inline: 0.5rem; }
}

/* The header. If its height changes, so must --height-taken in src/views/stage.css. */
main > header { display: flex; flex-wrap: wrap; align-items: center; justify-content: space-between; gap: 0.5rem; }
main > header h1 { flex: 1; }
.slow { gap: 0.25rem; padding-inline: 0.45rem; }

/* The title makes room for Slow and Sound, since a third row would push Go! off the screen. */
@media (width < 360px) {
  h1 { font-size: 1.15rem; }
  .slow { font-size: 0.85rem; }
}

/* A touch screen's buttons are taller, so the space around them gives way, and the header takes no more. */
@media (width < 800px) and (pointer: coarse) {
  main { padding-top: 0.25rem; }
  main > header { row-gap: 0; }
}

/* The picture's frame and every note are sheets of paper. */
.frame, .note { border-radius: 16px; background: var(--paper); box-shadow: var(--lift); }
.note { display: flex; flex-direction: column; gap: 0.5rem; padding: 0.9rem 1.15rem; }
.note > header { display: flex; flex-wrap: wrap; align-items: baseline; justify-content: space-between; gap: 0.3rem 1rem; }
.note ul { margin: 0; padding: 0; list-style: none; }
.note footer { display: flex; flex-wrap: wrap; align-items: center; justify-content: start; gap: 0.6rem; margin: auto 0 0; padding-top: 0.2rem; }

/* A prompt is the note that says what to do next. Its size is all here, and the stage gives it its place. */
.prompt {
  [role="timer"] { margin-left: auto; font-variant-numeric: tabular-nums; }
  .hint { margin-left: 0.4rem; color: var(--muted-foreground); }

  /* On an upright phone, the main button is large enough for a thumb. */
  @media (width < 700px) and (orientation: portrait) {
    footer .primary { flex: 1; min-height: 3.4rem; }
  }

  /* Start has to fit on the screen with Slow and Sound. On a narrow one, the welcome takes a line more. */
  @media (height < 500px) or ((width < 430px) and (height < 640px)) {
    gap: 0.3rem;
    padding-block: 0.5rem;
    h2 { font-size: 1.2rem; }
    p { font-size: 0.9375rem; }
  }
}

/* A question is tighter, so that its buttons fit below the picture or beside it. So are all the eye test's prompts. */
.prompt.tight {
  gap: 0.25rem;
  padding-block: 0.6rem;
  h2 { font-size: 1.2rem; }
  p { font-size: 0.9rem; }
  footer .primary { min-height: 2.6rem; }

  @media (width < 400px) or (height < 360px) {
    padding: 0.5rem 0.7rem;
    h2 { font-size: 1rem; }
    p { font-size: 0.8rem; line-height: 1.25; }
  }
}
