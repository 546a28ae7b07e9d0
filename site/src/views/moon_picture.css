.highlands { fill: #b4b3b0; }
.seas { fill: #4b5160; opacity: 0.2; }
.pits { fill: #10141e24; stroke: #ffffff20; stroke-width: 0.7; }
.dusk, .night { fill: #080c18; fill-rule: evenodd; }
.dusk { fill-opacity: 0.04; }
.night { fill-opacity: 0.55; }
.target { fill: none; stroke: var(--camera); stroke-width: 1.2; }
.crater-name { fill: white; stroke: #080c18a0; stroke-width: 2.5; stroke-linejoin: round; paint-order: stroke; font-size: 11px; }
.leftward { text-anchor: end; }
