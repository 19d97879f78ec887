section.roads-chart { flex-flow: row wrap; gap: 1rem 2rem; }
.words { display: grid; flex: 1 1 19rem; align-content: start; gap: 0.6rem; }
.answer { font-size: 1.05rem; }

[data-build="small"] { --color: #e0561b; --corner: 50%; }
[data-build="large"] { --color: #2b6cb8; --corner: 2px; }

dl { display: block; margin: 0; }
dt { color: var(--foreground); font-weight: 600; }
dd { margin: 0 0 0.4rem 1.2rem; }

dt::before, .dot { width: 11px; height: 11px; border-radius: var(--corner); background: var(--color); }
dt::before { content: ""; display: inline-block; margin-right: calc(1.2rem - 11px); }

.scatter {
  position: relative;
  flex: 2 1 22rem;
  min-height: 220px;
  margin: 0.5rem 0 1.4rem 2.8rem;
  border-radius: 4px;
  background: linear-gradient(#fcebdd calc(50% - 1px), #857b62 0 50%, #f3f2e4 0);
  color: var(--muted-foreground);
  font-size: 0.75rem;
}

.scatter span { position: absolute; white-space: nowrap; }
.side { right: 0.5rem; }
.far { top: 0.3rem; }
.near { bottom: 0.3rem; }
.error { right: 100%; translate: -6px 50%; }
.time { top: 100%; translate: -50% 6px; }
.mean { width: 100%; border-top: 2px dashed var(--color); opacity: 0.6; }
.dot { translate: -50% 50%; outline: 1px solid white; }
