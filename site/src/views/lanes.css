svg { position: absolute; inset: 4px 0 0; width: 100%; height: calc(100% - 4px); overflow: visible; pointer-events: none; }
polyline, line { fill: none; stroke-width: 1.5; stroke-linejoin: round; vector-effect: non-scaling-stroke; }

.sun-lane polyline { stroke: var(--sun); }
.sun-lane rect { fill: var(--fault); opacity: 0.17; }

.rate-lane svg, .recorder-lane svg { top: 8px; height: calc(100% - 14px); }
.rate-lane polyline { stroke: var(--turn); }
.rate-lane line, .recorder-lane line { stroke: var(--faint); stroke-width: 1; stroke-dasharray: 2 4; opacity: 0.6; }

.recorder-lane polyline { stroke: var(--recorder); }
.recorder-lane polygon { fill: var(--recorder); opacity: 0.16; }

.band { position: absolute; inset-block: 0; min-width: 1px; container-type: inline-size; color: var(--faint); font-size: 11px; }
.band:focus-visible { outline: 2px solid var(--ink); outline-offset: -1px; }
.band span { display: block; padding: 1px 6px; overflow: hidden; text-overflow: ellipsis; white-space: nowrap; }
@container (width < 52px) { .band span { display: none; } }

.shadow { background: #131a2c; }
.glare, .loss { min-width: 2px; background: color-mix(in srgb, var(--fault) 36%, transparent); }
.band.glare span { display: none; }
.band.loss span { padding-top: 14px; color: var(--ink); }

.blackout, .contact { inset-block: 6px; }
.blackout { background: repeating-linear-gradient(135deg, #1e2636 0 4px, #121823 4px 8px); }
.contact { border-radius: 3px; background: var(--antenna); color: #04210f; font-weight: 600; }

.in-view { background: #7fa8ff1f; }
