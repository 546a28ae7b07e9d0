section.globe { grid-area: globe; position: relative; overflow: hidden; background: var(--space); }
svg { position: absolute; width: 100%; height: 100%; cursor: grab; touch-action: pan-y; user-select: none; }

.stars { fill: #c9d6f0; opacity: 0.8; }
.orbit { fill: none; stroke: #7f93b8; stroke-width: 1; }

.beacon { font-size: 12px; text-anchor: middle; }
.beacon.sun { fill: var(--sun); }
.beacon.earth { fill: var(--antenna); }
.beacon .depth { fill: var(--faint); font-size: 10px; }
