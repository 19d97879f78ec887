nav { display: flex; gap: 0.25rem; }

button {
  flex: auto;
  flex-direction: column;
  gap: 0;
  height: auto;
  padding: 0.3rem 0.75rem;
  border: 0;
  background: none;
  line-height: 1.2;
  white-space: nowrap;
}

small { color: #a87400; font-size: 0.8rem; }
small :global(svg) { display: block; width: 1.2em; height: 1.2em; }
[aria-pressed="true"] small { color: #ffdf6b; }
button:hover { background: var(--paper); }
button[aria-pressed="true"] { background: var(--primary); color: white; }

/* The header has to stay on one row, and a short screen's page is narrow however wide the screen is. */
@media (width < 1000px) or (height < 520px) {
  button { padding-inline: 0.45rem; }
}

@media (width < 900px) or (height < 520px) {
  button { font-size: 0.8rem; }
}

@media (width < 800px) {
  nav { order: 1; width: 100%; gap: 0; }
  button { padding-inline: 0; }
}

@media (width < 360px) {
  button, small { font-size: 0.72rem; }
}
