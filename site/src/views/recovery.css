.recovery {
  grid-template:
    "top top top" auto
    "reports stage crates" 1fr
    / clamp(180px, 17vw, 260px) minmax(0, 1fr) clamp(260px, 32vw, 480px);
}

header { grid-area: top; display: flex; flex-wrap: wrap; align-items: center; gap: 8px; }
h1 { font-size: 1.5rem; }
.choices { display: flex; flex-wrap: wrap; gap: inherit; margin-inline-start: auto; }
#stage { border-radius: 50%; cursor: crosshair; }

.reports { grid-area: reports; display: grid; align-content: start; gap: inherit; }
section { display: grid; align-content: start; gap: 10px; }
dl { display: grid; grid-template-columns: 1fr; gap: 4px; margin: 0; }
.figure { display: flex; justify-content: space-between; gap: 6px; }
dt { color: var(--faint); font-weight: 400; }
dd { margin: 0; font-weight: 600; font-variant-numeric: tabular-nums; white-space: nowrap; }
.segmented :global(button) { flex: 1; padding-inline: 6px; white-space: nowrap; }

@media (orientation: portrait) {
  .recovery { grid-template: "top" "stage" "reports" "crates" 1fr / minmax(0, 1fr); }
  .reports { grid-template-columns: 1fr 1fr; }
  h1 { font-size: 1.1rem; }
  .choices { flex-grow: 1; }
  .choices :global(button) { flex-grow: 1; padding-inline: 8px; }
}
