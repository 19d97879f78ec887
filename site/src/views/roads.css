nav { display: flex; gap: 0.25rem; margin-left: auto; }

button {
  flex: 1;
  flex-direction: column;
  gap: 0;
  height: auto;
  padding: 0.3rem 0.75rem;
  border: 0;
  background: none;
  line-height: 1.2;
}

small { color: #a87400; font-size: 0.8rem; }
[aria-pressed="true"] small { color: #ffdf6b; }
button:hover { background: var(--paper); }
button[aria-pressed="true"] { background: var(--primary); color: white; }

@media (width < 800px) {
  nav { order: 1; width: 100%; gap: 0; }
  button { padding-inline: 0; font-size: 0.8rem; }
}
