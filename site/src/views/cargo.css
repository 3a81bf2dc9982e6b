h2, p { display: flex; justify-content: space-between; align-items: baseline; gap: 5px; }
ul { display: grid; gap: var(--gauge-gap, 14px); margin: var(--gauge-gap, 14px) 0 0; padding: 0; list-style: none; }
li { position: relative; isolation: isolate; display: grid; grid-template-columns: auto minmax(0, 1fr); gap: 3px 12px; align-items: center; }
.reading { font-family: var(--font-figures); color: var(--tone, var(--ink)); }

/* The button reaches into the gaps round its gauge, so that it takes no room of its own. */
li { --reach: calc(2px - var(--gauge-gap, 14px) / 2) -8px; }
.douse, .notice span::before { position: absolute; inset: var(--reach); border-radius: 7px; }
.douse { width: auto; height: auto; min-height: 0; cursor: pointer; touch-action: pan-y; }
.douse { border: 1px solid #c3cde066; background: linear-gradient(#c3d8ff24, #c3d8ff08); }
.douse:hover { border-color: var(--coolant); }
.douse:active { background: #4fd8ff30; }
.douse:disabled { opacity: 0; cursor: default; touch-action: auto; }
li .marker { position: relative; }
.gauge-key { position: absolute; inset: auto -7px -6px auto; display: flex; }

/* A notice takes the place of the gauge's last line, and colors the gauge from behind. */
small, .notice { grid-area: 3 / 2; }
.covered { visibility: hidden; }
.notice { contain: size; align-self: start; color: #fff; font-size: 0.8rem; white-space: nowrap; }
.notice span::before { content: ""; z-index: -1; }
.refusal::before { background: #4d3f08; box-shadow: 0 0 0 2px #ffe14d; }

.splash::before {
  background:
    radial-gradient(circle at 12% 25%, #c8f4ff 3px, transparent 4px),
    radial-gradient(circle at 47% 88%, #c8f4ff 2px, transparent 3px),
    radial-gradient(circle at 52% 20%, #c8f4ff 3px, transparent 4px),
    radial-gradient(circle at 62% 78%, #c8f4ff 4px, transparent 5px),
    radial-gradient(circle at 66% 32%, #c8f4ff 2px, transparent 3px),
    radial-gradient(circle at 84% 72%, #c8f4ff 3px, transparent 4px),
    radial-gradient(closest-side, #11607f 45%, #1c93c0 85%, transparent) #0d4a66;
  background-position: center;
  background-repeat: no-repeat;
  box-shadow: 0 0 12px 2px var(--coolant);
}

.marker {
  grid-row: span 3;
  display: grid;
  place-content: center;
  width: 1.8em;
  height: 1.8em;
  border: var(--rim, 2px) solid;
  border-radius: 22%;
  background: #0c1118;
  color: var(--tone, var(--safe));
  font-size: 21px;
}

.pinned {
  z-index: var(--marker-layer, auto);
  overflow: hidden;
  box-shadow: 0 2px 8px #000a;
  font-size: max(3cqw, var(--least-marker-font, 12px));
}

.pinned.in-danger { outline: calc(1.5 * var(--rim, 2px)) solid #fff; }
.level { position: absolute; inset: auto 0 0; background: currentcolor; opacity: 0.3; }

@media (prefers-reduced-motion: no-preference) {
  .pinned.in-danger { animation: throb 0.45s infinite alternate; }
  .splash::before { animation: splash 0.7s ease-out forwards; }
}

@keyframes splash { from { background-size: 25% 60%; } 60% { opacity: 1; } to { background-size: 140% 160%; opacity: 0.4; } }
@keyframes throb { to { scale: 1.22; } }

@media (max-width: 1000px), (max-height: 620px) {
  ul { gap: 5px 12px; margin-top: 4px; }
  li { --reach: -1.5px -4px; gap: 1px 7px; font-size: 0.8rem; line-height: 1.1; white-space: nowrap; }
  li .marker { align-self: start; margin-top: 2px; font-size: 14px; }
  .gauge-key { inset: auto -7px -7px auto; scale: 0.88; }
  .notice { font-size: 0.7rem; }
}

@media (orientation: portrait) {
  ul { grid-template-columns: repeat(2, minmax(0, 1fr)); }
}
