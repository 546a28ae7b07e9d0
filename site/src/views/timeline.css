.timeline {
  --lanes: 36px 82px 62px 42px 32px 44px;
  grid-area: timeline;
  display: grid;
  grid-template-columns: auto minmax(0, 1fr);
  padding: 0 16px 8px;
}

.toolbar { grid-column: 1 / -1; display: flex; flex-wrap: wrap; gap: 8px 24px; padding: 9px 0; }
.now { min-width: 4.2em; font-size: 19px; font-weight: 600; text-align: center; }

.lane-names { display: grid; grid-template-rows: var(--lanes); padding-right: 14px; }
.lane-names div { display: grid; align-content: center; font-size: 12.5px; line-height: 1.25; }
.lane-names small { color: var(--faint); font-size: 11px; }

@media (width < 1020px) { .hint { display: none; } }

@media (width < 640px) {
  .timeline { padding-inline: 10px; }
  .toolbar { column-gap: 8px; }
  .lane-names { padding-right: 6px; }
  .lane-names small { display: none; }
}

#scroller { overflow: auto hidden; border-radius: var(--radius); background: var(--space); }

#sheet {
  position: relative;
  display: grid;
  grid-template-rows: var(--lanes);
  width: calc(max(100%, 900px) * var(--zoom));
  overflow: clip;
  cursor: col-resize;
  user-select: none;
}

#sheet :global(.lane) { position: relative; border-top: 1px solid var(--rule); }

.ruler { position: relative; background: var(--raised); touch-action: none; }
.ruler:has(:focus-visible) { outline: 2px solid var(--camera); outline-offset: -2px; }
.ruler > span { position: absolute; right: 0; padding-left: 5px; font-size: 11px; line-height: 18px; }
.tick { bottom: 0; border-left: 1px solid #3a465c; color: var(--faint); }
.lap { top: 0; border-left: 1px solid var(--faint); font-weight: 600; }

#playhead { position: absolute; inset-block: 0; width: 1px; background: white; pointer-events: none; }

#playhead::before {
  content: "";
  position: absolute;
  left: -6px;
  width: 13px;
  height: 14px;
  background: white;
  clip-path: polygon(0 0, 100% 0, 100% 55%, 50% 100%, 0 55%);
}
