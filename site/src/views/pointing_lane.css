.pointing-lane { container-type: inline-size; }

/* A block has no padding or border, so that its width is exactly its time. */
.clip, .turn, .missing { position: absolute; min-width: 0; min-height: 0; padding: 0; border: 0; }

.clip {
  --color: var(--camera);
  top: 22px;
  height: 40px;
  display: grid;
  grid-template-columns: minmax(0, 1fr);
  align-content: center;
  gap: 0;
  min-width: 2px;
  overflow: hidden;
  border-radius: 5px;
  background: color-mix(in srgb, var(--color) 24%, var(--space));
  box-shadow: inset 0 0 0 1px var(--color);
  line-height: 1.25;
  text-align: center;
  cursor: grab;
  touch-action: none;
}

/* These are the edges that trim a clip. */
.clip::before, .clip::after { content: ""; position: absolute; inset-block: 0; width: min(8px, 25%); cursor: ew-resize; }
.clip::before { left: 0; }
.clip::after { right: 0; }
.clip:hover::before, .clip:hover::after { background: var(--color); opacity: 0.5; }

[aria-pressed="true"] { outline: 2px solid white; outline-offset: 0; }

.clip.downlink { --color: var(--antenna); }
.clip.urgent { box-shadow: inset 0 4px var(--sun), inset 0 0 0 1px var(--color); }
.clip :global(svg) { width: 10px; height: 10px; margin-right: 2px; color: var(--sun); fill: currentColor; }
.clip strong, .clip small { overflow: hidden; font-size: 11px; text-overflow: ellipsis; white-space: nowrap; }
.clip small { color: var(--color); text-shadow: 0 0 2px var(--space), 0 0 2px var(--space); }

/* A block's number lies over the hatching, which would otherwise hide a digit. */
button .whole { position: relative; z-index: 1; justify-content: center; pointer-events: none; }

/* Turns run below the clips, so that one that overruns its gap is seen to overlap the next clip. */
.turn {
  top: 64px;
  height: 14px;
  display: block;
  overflow: hidden;
  border-radius: 3px;
  background: var(--turn);
  color: #150b3d;
  font-size: 10px;
  font-weight: 600;
  line-height: 14px;
  text-align: center;
  white-space: nowrap;
  cursor: pointer;
}

.turn.gentle {
  background: none;
  box-shadow: inset 0 0 0 1px var(--turn);
  color: var(--turn);
  text-shadow: 0 0 2px var(--space), 0 0 2px var(--space);
}

.missing {
  top: 22px;
  left: min(var(--start), 100% - 2px);
  height: 56px;
  min-width: 2px;
  background: repeating-linear-gradient(135deg, #ff6b72b0 0 2px, transparent 2px 6px);
  pointer-events: none;
}

/* This stem marks a short gap even if its label has no room. */
.missing::before { content: ""; position: absolute; bottom: 100%; width: 2px; height: 18px; background: var(--fault); }

.missing .whole {
  position: absolute;
  bottom: calc(100% + 3px);
  width: max(var(--room) * 1cqw - 2px, 0px);
  color: #2a0407;
  font-size: 11px;
  font-weight: 600;
  line-height: 15px;
}

.missing .whole span { padding-inline: 4px; background: var(--fault); }
.missing .whole span + span { margin-left: -4px; padding-left: 0; }
.missing .leftward { right: 100%; justify-content: end; }

p { position: sticky; left: 0; width: fit-content; margin: 0; padding: 30px 16px 0; color: var(--faint); }
