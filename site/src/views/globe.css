section.globe { grid-area: globe; position: relative; overflow: hidden; background: var(--space); }
svg { position: absolute; width: 100%; height: 100%; cursor: grab; touch-action: pan-y; user-select: none; }
svg:focus { outline: none; }
svg:focus-visible { outline: 2px solid var(--camera); outline-offset: -2px; }

.stars { fill: #c9d6f0; opacity: 0.8; }
.orbit { fill: none; stroke: #7f93b8; stroke-width: 1; }

.beacon { font-size: 11px; text-anchor: middle; }
.beacon.sun { fill: var(--sun); }
.beacon.earth { fill: var(--antenna); }
.beacon text { stroke: #05070dc0; stroke-width: 3; stroke-linejoin: round; paint-order: stroke; }

.ghostly { opacity: 0.35; }
.segmented { position: absolute; top: 10px; left: 16px; }

.legend { position: absolute; bottom: 10px; left: 16px; margin: 0; padding: 4px 8px; border-radius: var(--radius); background: #05070dd0; color: var(--faint); font-size: 11.5px; list-style: none; pointer-events: none; }
.legend li { margin: 0; }
.legend li::before { content: "◀"; margin-right: 6px; }
.camera::before { color: var(--camera); }
.antenna::before { color: var(--antenna); }
.keep-out::before { color: var(--sun); }
