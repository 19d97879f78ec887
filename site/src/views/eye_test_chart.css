.eye-test-chart { display: grid; gap: 0.5rem; }
p { font-size: 0.85rem; }

.field {
  position: relative;
  height: 280px;
  margin: 1.4rem 0 2.4rem 2.6rem;
  border-radius: 4px;
  background: #faf6e9;
  color: var(--muted-foreground);
  font-size: 0.75rem;
}

.field span { position: absolute; white-space: nowrap; }
.up { bottom: 100%; left: -2.6rem; padding-bottom: 0.3rem; font-weight: 600; }
.along { top: 100%; right: 0; padding-top: 1.4rem; font-weight: 600; }
.guess { right: 100%; translate: -6px 50%; }
.truth { top: 100%; translate: -50% 4px; }
.point { translate: -50% 50%; }

.diagonal { display: block; width: 100%; height: 100%; }
line { stroke: #857b62; stroke-dasharray: 5 4; vector-effect: non-scaling-stroke; }

.mark { display: block; flex: none; width: 16px; height: 16px; fill: none; stroke-width: 1.6; }
[data-build="small"] { stroke: #c8480f; }
[data-build="large"] { stroke: #2b6cb8; }

dl { display: grid; grid-template-columns: repeat(auto-fit, minmax(max(13rem, 40%), 1fr)); gap: 0.4rem 1rem; margin: 0; }
dl > div { display: block; }
dt { display: flex; align-items: center; gap: 8px; color: var(--foreground); font-weight: 600; }
dd { margin: 0 0 0 24px; }
