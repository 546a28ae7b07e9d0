aside { grid-area: side; display: grid; grid-template-rows: auto minmax(0, 1fr); min-height: 0; }
aside :global([role="tablist"]) { margin: 0; padding: 6px 16px 0; }
aside :global(h2) { margin: 0; font-size: 15px; }

.panel { display: grid; align-content: start; gap: 9px; margin: 0; padding: 12px 16px; overflow: auto; }
