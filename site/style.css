@import "stet/look";
@palette { color: #7cc4ff; gray: cool }

:root {
  --font-size: 14px;
  --night: #04060e;
  --panel: #0a0e1b;
  --line: #1c2440;
  --ink: #e6edfb;
  --faint: #93a1c2;
  --gold: #ffd596;
}

body { margin: 0; background: var(--night); color: var(--ink); }

main {
  display: grid;
  grid-template: "stage panel" minmax(0, 1fr) "time panel" auto "strip panel" auto / minmax(0, 1fr) 19rem;
  height: 100dvh;
  background: var(--night);
  font-variant-numeric: tabular-nums;
  user-select: none;

  /* The look's controls are tinted to match the night. */
  --secondary: #172040;
  --accent: #24315c;
}

.stage { grid-area: stage; position: relative; overflow: hidden; }
canvas { position: absolute; inset: 0; width: 100%; height: 100%; touch-action: none; }

.stage canvas { cursor: grab; }
.stage canvas:focus-visible { outline: 2px solid var(--gold); outline-offset: -2px; }
#keys { position: absolute; left: 1rem; bottom: 1rem; margin: 0; padding: 0 0.5em; border-radius: 1em; background: #04060ed0; pointer-events: none; }
canvas:not(:focus-visible) + #keys, input:not(:focus-visible) + .cursor { display: none; }
.stage button { position: absolute; right: 1rem; bottom: 1rem; }

.name-tag {
  position: absolute;
  translate: -50% 6px;
  padding: 0 0.4em;
  border-radius: 1em;
  font-size: 0.7rem;
  background: #04060eb0;
  pointer-events: none;
}

main > header {
  grid-area: stage;
  place-self: start;
  z-index: 1;
  width: 12rem;
  margin: 1.25rem 1.5rem;
  pointer-events: none;

  /* This keeps the words readable when bright ice passes behind them. */
  border-radius: 1rem;
  background: #04060eb0;
  box-shadow: 0 0 1.2rem 1.2rem #04060eb0;
}

h1 { margin: 0; font: italic 1.9rem/1.1 "Iowan Old Style", Palatino, Georgia, serif; color: var(--gold); }
main > header p { margin: 0.6rem 0 0; color: #c2cde6; }

aside {
  grid-area: panel;
  display: flex;
  flex-direction: column;
  gap: 1rem;
  padding: 1rem;
  overflow-y: auto;
  background: var(--panel);
  border-left: 1px solid var(--line);
}

h2 {
  margin: 0 0 0.5rem;
  font-size: 0.7rem;
  letter-spacing: 0.12em;
  text-transform: uppercase;
  color: var(--faint);
}

.tray { display: grid; grid-template-columns: repeat(3, 1fr); gap: 0.3rem; }
.tray button { display: grid; grid-template: 2.5rem auto / 1fr; gap: 0; place-items: center; height: auto; padding: 0.4rem; cursor: grab; touch-action: none; }

.ball {
  aspect-ratio: 1;
  border-radius: 52% 48% 46% 54%;
  background: radial-gradient(circle at 30% 30%, #fff3dc, #d9a765 40%, #3b2c2c 85%);
  box-shadow: 0 0 12px #ffc57a50;
}

.ball-little { width: 0.9rem; }
.ball-middling { width: 1.4rem; }
.ball-large { width: 2.1rem; }

.moon-list { display: flex; flex-wrap: wrap; gap: 0.3rem; margin-bottom: 0.7rem; }
.moon-list button { gap: 0.35rem; padding-inline: 0.5rem; font-size: 0.78rem; }
.dot { display: inline-block; width: 0.6rem; height: 0.6rem; border-radius: 50%; background: currentColor; }
.editor label { gap: 0.1rem; margin-bottom: 0.4rem; }
.editor label span, .editor p { display: flex; justify-content: space-between; margin: 0; font-weight: normal; color: var(--faint); }
.editor b { font-weight: normal; color: var(--ink); }
.editor input { width: 100%; }
.actions { display: flex; gap: 0.3rem; margin-top: 0.6rem; }
.actions button { flex: 1; }

/* There's room for two lines, so that no button moves under her finger when the words change. */
.editor .actions button { min-width: 0; height: auto; min-height: 2.25rem; padding: 0 0.3rem; line-height: 1.15; white-space: normal; }

.segmented { display: flex; width: 100%; }
.segmented button { flex: 1; }
button[aria-pressed="true"] { background: #34508f; color: white; }
.experiments { display: grid; grid-template-columns: repeat(3, 1fr); gap: 0.3rem; }
.experiments button { padding-inline: 0; font-size: 0.78rem; }

.look-back { grid-area: time; display: flex; align-items: center; gap: 0.6rem; padding: 0.25rem 1rem; background: var(--panel); border-top: 1px solid var(--line); }
.look-back [role="timer"] { min-width: 2.2em; font-size: 1.15rem; }
.look-back label { flex: 1; display: flex; align-items: center; gap: 0.6rem; margin: 0; font-weight: normal; white-space: nowrap; color: var(--faint); }
.look-back input { flex: 1; width: 100%; min-width: 0; }

.past { grid-area: stage; place-self: start end; z-index: 1; width: 10.5rem; margin: 1rem; }
.past p { margin: 0; }
.past strong { display: block; color: var(--gold); }
.past .actions { flex-direction: column; }
.past .actions button { flex: none; }
.in-the-past .past { padding: 0.7rem; border-radius: 0.7rem; background: #0a0e1be0; outline: 1px solid var(--gold); }
.in-the-past [role="timer"] { color: var(--gold); }
.in-the-past .stage::after { content: ""; position: absolute; inset: 0; box-shadow: inset 0 0 1.5rem #ffd59650; pointer-events: none; }

/* The news is of the present. It keeps its room, so that the slider doesn't move under her finger. */
.in-the-past > header p { visibility: hidden; }

.strip { grid-area: strip; background: var(--panel); border-top: 1px solid var(--line); }
.caption { display: flex; align-items: center; gap: 0 1.25rem; min-height: 2.9rem; padding: 0.15rem 1rem; }
.caption h2 { flex: none; margin: 0; }

/* The strip sets --graph-height from picture/record.stet, so that the marks fit what the GPU draws. */
.record { position: relative; height: clamp(5.5rem, 15dvh, 11rem); margin-top: 0.65rem; overflow-x: clip; }
.verdict { flex: 1; margin: 0; line-height: 1.25; color: #c2cde6; }
.verdict strong { color: var(--gold); }
.record canvas { cursor: crosshair; touch-action: pan-y; }
.record > div { position: absolute; top: 0; pointer-events: none; }
.touched-gap { bottom: 0; border-inline: 1px solid var(--gold); background: #ffd59624; }
.record input { position: absolute; opacity: 0; pointer-events: none; }
.cursor { bottom: 0; border-left: 2px solid var(--gold); }
.record .cursor span { top: 48%; padding: 0 0.4em; border-radius: 1em; color: var(--night); background: var(--gold); }
.moon-mark, .ratio-mark { height: var(--graph-height); border-left: 1px solid #ffffff40; }

/* The moons' dots are above the graph, out of the reach of the ratios. */
.moon-mark .dot { position: absolute; bottom: 100%; translate: -55%; }
.ratio-mark { border-left-style: dashed; }
.ratio-mark span { top: 1px; translate: -50%; padding: 0 0.3em; border-radius: 1em; line-height: 1.2; color: var(--ink); background: #04060ed0; }
.ratio-mark .dot { width: 4px; height: 4px; margin: 0 3px 1px 0; }
.scale { position: relative; height: 1.35rem; }
.record span, .scale span { position: absolute; font-size: 0.7rem; white-space: nowrap; color: var(--faint); pointer-events: none; }
.scale span { translate: -50%; padding-top: 4px; background: linear-gradient(var(--faint) 0 0) no-repeat top / 1px 4px; }
.record .runs-off { right: 0; top: calc(var(--graph-height) / 2); padding: 0 0.2em; border-radius: 1em 0 0 1em; font-size: 0.85rem; line-height: 1; color: var(--night); background: var(--gold); }
.key { display: flex; flex-wrap: wrap; justify-content: space-between; gap: 0 1rem; padding: 0 1rem 0.3rem; font-size: 0.7rem; line-height: 1.3; color: var(--faint); }
.key p { display: flex; flex-wrap: wrap; gap: 0 0.7em; margin: 0; }
.key span { display: flex; align-items: center; gap: 0.3em; }
.key b { font-weight: normal; color: var(--ink); }
.swatch { width: 0.8em; height: 0.8em; background: currentColor; outline: 1px solid #ffffff40; }
.abandoned { width: 100%; height: var(--graph-height); color: #ff9ec4; }
.abandoned svg { display: block; width: 100%; height: 100%; overflow: visible; }
.abandoned polyline { fill: none; stroke: currentColor; stroke-width: 1.5; stroke-dasharray: 4 3; vector-effect: non-scaling-stroke; }
.record .abandoned span { left: 0.3rem; bottom: 3px; line-height: 1.2; color: inherit; }
.record > .times { inset: var(--graph-height) 0 0; }
.times span { right: 0.3rem; padding: 0 0.3em; border-radius: 1em; line-height: 1.2; background: #04060eb0; }
.moment-mark { position: absolute; inset-inline: 0; translate: 0 -100%; border-top: 2px solid var(--gold); box-shadow: 0 0 0 1px var(--night); }
.halfway { translate: 0 -50%; }
.earliest { bottom: 0; }

.ledger { margin-top: auto; }
.ledger dl { display: block; margin: 0; }
.ledger dt, .ledger dd { margin: 0; font: inherit; }

.ledger dl > div {
  display: flex;
  justify-content: space-between;
  padding: 0.15rem 0;
  background: linear-gradient(90deg, #4f7ddc, #aee3ff) no-repeat left bottom / 0 0;
  box-shadow: 0 1px var(--line);
}

.ledger .total * { color: var(--gold); }

/* On a phone, everything is in one column that scrolls. */
@media (max-width: 860px), (max-height: 480px) {
  main { grid-template: "title" auto "stage" min(100vw, 75dvh) "time" auto "past" auto "strip" auto "panel" auto / minmax(0, 1fr); height: auto; }
  main > header { grid-area: title; width: auto; min-height: 4.6rem; margin: 0.75rem 1rem 0; box-shadow: none; }
  main > header p { margin-top: 0.25rem; }
  h1 { font-size: 1.5rem; }
  .look-back { padding-block: 0.15rem; }
  .look-back label { display: grid; gap: 0; font-size: 0.7rem; line-height: 1; }
  .past { grid-area: past; place-self: auto; width: auto; margin: 0; }
  .in-the-past .past { padding: 0.2rem 1rem 0.6rem; border-radius: 0; background: var(--panel); outline: 0; }
  .past .actions { flex-direction: row; margin-top: 0.3rem; }
  .past .actions button { flex: 1; }
  .caption { min-height: 3.6rem; gap: 0.6rem; font-size: 0.8rem; }
  .caption h2 { display: none; }
  .record { height: clamp(5.5rem, 13dvh, 11rem); }

  /* The tray is kept short, so that it's in reach of the rings. */
  aside { padding-top: 0.4rem; border-left: 0; }
  .tray button { display: flex; gap: 0.35rem; min-height: 2.75rem; padding: 0 0.2rem; }
}
