canvas { display: block; width: 100%; aspect-ratio: 2; touch-action: manipulation; scroll-margin-top: 2px; }
canvas.guessing { cursor: ew-resize; touch-action: none; }
