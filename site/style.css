@import "stet/look";

@palette { color: #5cc8f5; gray: cool }

/* Each thing has one color, in every picture and lane. */
:root {
  --camera: #5cc8f5;
  --antenna: #62dba0;
  --turn: #b5a1ff;
  --sun: #ffcd5c;
  --recorder: #f2a2d4;
  --fault: #ff6b72;
  --space: #05070d;
  --panel: #0d121c;
  --raised: #161d2b;
  --rule: #232c3d;
  --ink: #e6ebf4;
  --faint: #93a0b6;
  --popover: var(--raised);
  --font-size: 14px;
  --spacing: 3.5px;
  --radius: 7px;
}

body { background: var(--panel); color: var(--ink); font-variant-numeric: tabular-nums; }

.desk {
  display: grid;
  grid-template:
    "header header header" auto
    "globe sky side" minmax(300px, 1fr)
    "timeline timeline timeline" auto
    / minmax(0, 1.65fr) minmax(0, 1fr) 340px;
  gap: 1px;
  height: 100dvh;
  min-height: 704px;
  background: var(--rule);
}

.desk > * { min-width: 0; background: var(--panel); }

.desk > header {
  grid-area: header;
  display: flex;
  flex-wrap: wrap;
  align-items: center;
  justify-content: space-between;
  gap: 8px 24px;
  padding: 8px 16px;
}

h1 { display: flex; align-items: center; gap: 7px; margin: 0; font-size: 17px; }
h1 svg { color: var(--camera); }
h1 span { color: var(--faint); font-weight: 400; }

dl, dd { margin: 0; }
dl:not(.shortcuts) dt { color: var(--faint); font-size: 11px; font-weight: 400; }
.good { color: var(--antenna); }
.bad { color: var(--fault); }

/* A label whose parts show whole or not at all. One that doesn't fit wraps to a line that's out of
   sight, and the empty first part lets even the first of them do that. */
.whole { display: flex; flex-wrap: wrap; height: 1lh; overflow: hidden; }
.whole::before { content: ""; height: 100%; }
.whole > span { flex: none; white-space: pre; }

.totals { display: flex; gap: 28px; line-height: 1.3; white-space: nowrap; }
.totals dd { font-size: 15px; font-weight: 600; }

.crater-menu button { min-width: 230px; }
.crater-menu small { margin-left: auto; }
.crater-menu small:not(.good) { color: var(--faint); }

.fields { display: grid; grid-template-columns: 1fr 1fr; gap: 6px 12px; }
.fields label { gap: 3px; color: var(--faint); font-size: 12px; font-weight: 400; }
.fields :is(input, select) { min-width: 0; min-height: 26px; padding-block: 2px; color: var(--ink); font-size: 14px; }
.fields p { grid-column: 1 / -1; margin: 0; font-size: 12.5px; }
.hint { margin: 0; font-weight: 400; color: var(--faint); font-size: 12.5px; }

dialog { background: var(--raised); }
dialog.wide-dialog { width: min(940px, 100vw - 24px); max-width: none; }
dialog > * + *, dialog > .hint { margin-top: 12px; }

@media (width < 1020px) {
  .desk {
    grid-template:
      "header header" auto
      "globe sky" 400px
      "timeline timeline" auto
      "side side" minmax(360px, auto)
      / minmax(0, 3fr) minmax(0, 2fr);
    height: auto;
  }
}

@media (width < 640px) {
  .desk { grid-template: "header" auto "globe" 330px "timeline" auto "side" auto "sky" 440px / minmax(0, 1fr); }
  .totals { flex-wrap: wrap; justify-content: space-between; gap: 4px 10px; width: 100%; }
  .totals dd { font-size: 14px; }
}
