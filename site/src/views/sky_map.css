.sky { container-type: inline-size; grid-area: sky; display: grid; grid-template-rows: auto minmax(0, 1fr) auto; gap: 6px; padding: 14px 16px 10px; }
h2 { margin: 0; font-size: 15px; }

/* The map is kept square, so that a pointer's place on it is a simple share of its width. */
.frame { container-type: size; display: grid; place-items: center; }
svg { width: 100cqmin; overflow: visible; font-size: 13px; text-anchor: middle; user-select: none; }

.dome { fill: var(--space); }
.moon { fill: #2a303e; fill-rule: evenodd; stroke: #59637a; }
.ring { fill: none; stroke: #ffffff20; }
.scale { fill: var(--faint); font-size: 12px; }
.moon-name { fill: var(--faint); }
.key { font-size: 14px; text-anchor: start; }
.camera-key { fill: var(--camera); }
.keep-out { fill: #ff6b7228; stroke: var(--fault); stroke-dasharray: 3 3; }
.sun { fill: var(--sun); }
.earth { fill: var(--antenna); }
.eclipsed { opacity: 0.4; }

.trail { fill: none; stroke: var(--camera); stroke-width: 2.5; stroke-linecap: round; stroke-linejoin: round; }
.trail.turning { stroke: var(--turn); }
.antenna { fill: none; stroke: var(--antenna); stroke-width: 2; }
.camera { fill: var(--camera); stroke: white; stroke-width: 2; }
.camera.blinded { fill: var(--fault); }

.readouts { display: grid; grid-template-columns: 1.1fr 0.9fr 0.9fr 1.3fr; text-align: center; white-space: nowrap; }
@container (width < 320px) { .readouts { grid-template-columns: 1fr 1fr; line-height: 1.3; } }
.readouts dd { font-weight: 600; }

.steering { cursor: crosshair; touch-action: none; }
.waypoint { fill: var(--turn); stroke: white; stroke-width: 2; cursor: grab; }
