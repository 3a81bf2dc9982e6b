@import "stet/look";

@palette { color: #ff8a2b; gray: cool }

:root {
  --ink: #f6efe6;
  --faint: #b4b2c0;
  --ember: #ffa640;
  --alarm: #ff6b63;
  --coolant: #4fd8ff;
  --safe: #86e3a8;
  --glass: rgb(9 10 22 / 80%);
  --line: rgb(255 255 255 / 14%);
  --font-figures: ui-monospace, "SF Mono", Menlo, Consolas, "Liberation Mono", monospace;
  --font-heading: "Avenir Next Condensed", Bahnschrift, "Arial Narrow", "Liberation Sans Narrow",
    sans-serif-condensed, sans-serif;
  --font-sans: "Avenir Next", "Segoe UI", Roboto, "Helvetica Neue", Arial, sans-serif;
}

body { background: #05060f; }
main { position: relative; overflow-x: clip; color: var(--ink); }
canvas { position: absolute; inset: 0; width: 100%; height: 100%; }

.screen { position: relative; display: grid; gap: 12px; min-height: 100dvh; padding: 14px 20px; }

/* The canvas draws the shield wherever this empty square is. */
#stage {
  position: relative;
  grid-area: stage;
  place-self: center;
  width: min(100%, max(100dvh - 140px, 290px));
  aspect-ratio: 1;
  container-type: inline-size;
}

/* A press goes through what's pinned to the shield, unless it's on a valve's own disk. */
.pinned {
  position: absolute;
  translate: -50% -50%;
  pointer-events: none;

  /* Neighboring valves are just over a tenth of the stage apart. */
  --valve-size: clamp(5.4cqw, var(--least-valve-size, 30px), 10cqw);
}

h1, h2, h3, p { margin: 0; }
h1 { font-family: var(--font-heading); font-weight: 700; letter-spacing: 0.02em; text-transform: uppercase; }
small { color: var(--faint); font-size: 0.8rem; }

.panel { padding: 14px 16px; border: 1px solid var(--line); border-radius: 12px; background: var(--glass); }

.panel h2 {
  color: var(--faint);
  font: 600 0.72rem var(--font-sans);
  letter-spacing: 0.12em;
  text-transform: uppercase;
}

.tag {
  padding: 2px 9px;
  border: 1px solid;
  border-radius: 99px;
  background: #0e1020;
  color: var(--coolant);
  font: 700 0.8rem var(--font-sans);
}

.gauge-key kbd { display: block; }

.gauge-key kbd kbd {
  min-width: 14px;
  height: 14px;
  padding: 0;
  border: 0;
  border-radius: 3px;
  background: #dfe6f3;
  color: #0c1118;
  font: 700 11px / 14px var(--font-sans);
  text-align: center;
}

dialog { background: #0e1020; color: var(--ink); }

.in-danger { --tone: var(--alarm); }
.lost { --tone: #8f8b99; }

@media (max-width: 1000px), (max-height: 620px) {
  .screen { gap: 6px; padding: 8px; }
  .panel { padding: 7px 10px; }
  small { font-size: 0.7rem; }
}

@media (orientation: portrait) {
  #stage { width: min(100%, max(100dvh - 440px, 300px)); }
  .watching .cargo h2 { display: none; }
}
