/* In a narrow window the left column gives way, so that the shield has room for its valves. */
.cockpit {
  grid-template:
    "top top top" auto
    "left stage right" 1fr
    / minmax(0, clamp(190px, 21vw, 300px)) minmax(220px, 1fr) clamp(190px, 21vw, 300px);
  user-select: none;
}

header { grid-area: top; display: flex; align-items: center; gap: 6px 24px; padding-block: 8px; }
h1 { font-size: 1.5rem; white-space: nowrap; }
.controls { display: flex; flex: none; align-items: center; gap: 2px; }
.segmented :global(button) { padding-inline: 8px; }
.left { grid-area: left; display: flex; flex-direction: column; gap: inherit; }
.right { grid-area: right; }

.grip { position: absolute; inset: 0; cursor: grab; touch-action: none; }
.grip:active { cursor: grabbing; }

.tag { position: absolute; top: 0; pointer-events: none; }
.practice { left: 0; }
.replay { right: 0; }

/* The shield and the gauges give up the room that the recorder needs. */
.watching { grid-template-areas: "top top top" "left stage right" "recorder recorder recorder"; }
.watching #stage { width: min(100%, max(100dvh - 330px, 260px)); }
.watching .right { --gauge-gap: 6px; line-height: 1.2; }
.watching .grip { cursor: default; touch-action: auto; }

/* A replay's valves can't be pressed, so they shrink with the shield, clear of the crates' markers. */
.watching #stage { --least-valve-size: 16px; --least-marker-font: 8.5px; --marker-layer: 1; --rim: min(0.45cqw, 2px); }

@media (orientation: portrait) {
  .cockpit { grid-template: "top" auto "stage" auto "right" auto "left" 1fr / minmax(0, 1fr); }
  header { column-gap: 8px; }
  h1 { display: none; }
  .left { display: grid; grid-template: auto 1fr / 1.15fr 1fr; }
  .watching { grid-template-areas: "top" "stage" "right" "left" "recorder"; }
  .watching #stage { width: min(100%, max(100dvh - 555px, 240px)); }
}

/* The stage has a margin of its own round the shield. */
@media (orientation: landscape) and (max-width: 630px) {
  .cockpit { column-gap: 0; }
}
