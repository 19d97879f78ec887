.diagram { --room: #9ad6a8; --hidden: #e2e0cf; --miss: #1238d8; }

.legend { display: flex; flex-wrap: wrap; gap: 0 1rem; font-size: 0.82rem; }
.legend li { display: flex; align-items: center; gap: 0.35rem; margin: 0; }
.legend li::before { content: ""; width: 1.2em; height: 0.75em; border-radius: 2px; background: var(--key); }
.legend .round::before { width: 0.75em; border-radius: 50%; }
.legend .stroke::before { width: 4px; height: 1em; border-radius: 0; }

/* The margins leave room for the lanes' names, the distances, the slider and the openings' labels. */
.plot { position: relative; margin: 2.8rem 2.4rem 0 4.4rem; font-size: 0.75rem; }
.plot:not(:has(:global(.on_diagram))) { margin-top: 1.4rem; }
.plot span { position: absolute; white-space: nowrap; pointer-events: none; }

h3 {
  position: absolute;
  top: 50%;
  right: 100%;
  margin: 0 0.5rem 0 0;
  translate: 0 -50%;
  font: 600 0.8rem var(--font-sans);
  white-space: nowrap;
}

.openings { position: relative; height: 26px; margin-bottom: 38px; border-radius: 4px; background: #f3ecd9; }

.opening {
  position: absolute;
  min-width: 2px;
  height: 100%;
  min-height: 0;
  padding: 0;
  border-radius: 4px;
  background: var(--safe);
  color: var(--primary);
  font-size: 0.72rem;
  font-weight: 600;
  white-space: nowrap;
}

/* These lie above the plot, where neither the call's line nor the replay's cursor reaches. */
.plot .opening span { bottom: 100%; left: 50%; translate: -50%; line-height: 20px; pointer-events: auto; }
.opening:hover { background: var(--primary); }

/* A strip spans 100 m, so a miss of 5 m reaches well clear of its dot. */
.strip { position: relative; height: 240px; margin-top: 18px; }
svg { display: block; width: 100%; height: 100%; border-radius: 4px; background: #faf6e9; }
line, polygon, rect { vector-effect: non-scaling-stroke; }

.hedge { fill: var(--hidden); }
.window { fill: var(--safe); opacity: 0.13; }
.room { fill: var(--room); }
.brood { fill: var(--duckling); stroke: #7a5c00; }
.path { stroke: #857b62; }

.overlay { position: absolute; inset: 0; z-index: 1; background: none; pointer-events: none; }
.halo { stroke: white; stroke-width: 8px; }
.miss { stroke: var(--miss); stroke-width: 4px; }
.truth { stroke: var(--miss); stroke-width: 16px; }
.guess { stroke: var(--foreground); stroke-width: 9px; stroke-linecap: round; }

polygon { stroke: #0007; }
.averted { fill-opacity: 0.25; stroke-dasharray: 2 2; }
.braked { stroke: var(--alarm); stroke-width: 2px; }
[data-paint="red"] { fill: #e2402f; }
[data-paint="orange"] { fill: #f5861f; }
[data-paint="yellow"] { fill: #f8d22c; }
[data-paint="blue"] { fill: #2f86e6; }
[data-paint="purple"] { fill: #8d55d6; }
[data-paint="pink"] { fill: #f98fc0; }
[data-paint="white"] { fill: white; }

.kind, .distance, .axis { color: var(--muted-foreground); }
.kind { bottom: 100%; translate: -50%; font-size: 0.72rem; line-height: 1.3; }
.distance { left: 100%; margin-left: 5px; translate: 0 50%; }
.axis { position: relative; height: 1.4rem; }
.axis span { top: 2px; translate: -50%; }

.cursor { position: absolute; z-index: 1; top: 0; bottom: 1.4rem; border-left: 1px dashed var(--primary); pointer-events: none; }
.call { position: absolute; top: 0; bottom: 1.4rem; width: 2px; margin-left: -1px; background: #7d7563; pointer-events: none; }
.call span { top: 30px; z-index: 1; translate: -50%; padding-inline: 3px; background: var(--paper); font-weight: 600; }

.speeds { display: flex; flex-wrap: wrap; gap: 0.5rem 2rem; font-size: 0.85rem; }
.speeds li { margin: 0; }

@media (width < 700px) {
  .plot { margin-inline: 0.6rem 1.4rem; font-size: 0.68rem; }
  h3 { margin-right: 2px; writing-mode: vertical-rl; rotate: 180deg; font-size: 0.7rem; }
  .kind { display: none; }
}
