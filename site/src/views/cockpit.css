.cockpit {
  grid-template:
    "top top top" auto
    "left stage right" 1fr
    / clamp(190px, 21vw, 300px) minmax(0, 1fr) clamp(190px, 21vw, 300px);
  user-select: none;
}

header { grid-area: top; display: flex; align-items: center; gap: 6px 24px; padding-block: 8px; }
h1 { font-size: 1.5rem; white-space: nowrap; }
.controls { display: flex; flex: none; align-items: center; gap: 2px; }
.segmented button { padding-inline: 8px; }
.left { grid-area: left; display: flex; flex-direction: column; gap: inherit; }
.right { grid-area: right; }

.grip { position: absolute; inset: 0; cursor: grab; touch-action: none; }
.grip:active { cursor: grabbing; }

@media (orientation: portrait) {
  .cockpit { grid-template: "top" auto "stage" auto "right" auto "left" 1fr / minmax(0, 1fr); }
  header { column-gap: 8px; }
  h1 { display: none; }
  .left { display: grid; grid-template: auto 1fr / 1.15fr 1fr; }
}
