.cone { fill: currentColor; fill-opacity: 0.3; stroke: currentColor; stroke-width: 0.8; stroke-linejoin: round; }
.camera { color: var(--camera); }
.antenna { color: var(--antenna); }
.keep-out { color: var(--sun); fill-opacity: 0.07; stroke-opacity: 0.55; }
.blinded .keep-out { color: var(--fault); fill-opacity: 0.25; stroke-opacity: 1; }

.sunbeam { stroke: var(--sun); stroke-width: 1.4; stroke-dasharray: 4 3; }
.face { stroke: #05070d70; stroke-width: 0.4; stroke-linejoin: round; }
