nav { display: flex; gap: 0.25rem; margin-left: auto; }

button {
  flex: auto;
  flex-direction: column;
  gap: 0;
  height: auto;
  padding: 0.3rem 0.75rem;
  border: 0;
  background: none;
  line-height: 1.2;
  white-space: nowrap;
}

small { color: #a87400; font-size: 0.8rem; }
small :global(svg) { display: block; width: 1.2em; height: 1.2em; }
[aria-pressed="true"] small { color: #ffdf6b; }
button:hover { background: var(--paper); }
button[aria-pressed="true"] { background: var(--primary); color: white; }

@media (width < 900px) {
  button { padding-inline: 0.45rem; }
}

@media (width < 800px) {
  nav { order: 1; width: 100%; gap: 0; }
  button { padding-inline: 0; font-size: 0.8rem; }
}

@media (width < 360px) {
  button, small { font-size: 0.72rem; }
}
