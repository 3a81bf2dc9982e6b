h2, p { display: flex; justify-content: space-between; align-items: baseline; gap: 5px; }
ul { display: grid; gap: var(--gauge-gap, 14px); margin: var(--gauge-gap, 14px) 0 0; padding: 0; list-style: none; }
li { display: grid; grid-template-columns: auto minmax(0, 1fr); gap: 3px 12px; align-items: center; }
.reading { font-family: var(--font-figures); color: var(--tone, var(--ink)); }

.marker {
  grid-row: span 3;
  display: grid;
  place-content: center;
  width: 1.8em;
  height: 1.8em;
  border: 2px solid;
  border-radius: 22%;
  background: #0c1118;
  color: var(--tone, var(--safe));
  font-size: 21px;
}

.pinned { font-size: max(3cqw, 12px); overflow: hidden; box-shadow: 0 2px 8px #000a; pointer-events: none; }
.pinned.in-danger { outline: 3px solid #fff; }
.level { position: absolute; inset: auto 0 0; background: currentcolor; opacity: 0.3; }

@media (prefers-reduced-motion: no-preference) {
  .pinned.in-danger { animation: throb 0.45s infinite alternate; }
}

@keyframes throb { to { scale: 1.22; } }

@media (max-width: 1000px), (max-height: 620px) {
  ul { gap: 5px 12px; margin-top: 4px; }
  li { gap: 1px 7px; font-size: 0.8rem; line-height: 1.1; white-space: nowrap; }
  li .marker { font-size: 14px; }
}

@media (orientation: portrait) {
  ul { grid-template-columns: repeat(2, minmax(0, 1fr)); }
}
