/* The margin is half of the timeline's thumb, so that a line meets the thumb's middle. */
.marks { position: relative; height: 84px; margin-inline: 8px; --tone: var(--ember); }
.loss { --tone: var(--alarm); }

.marks > svg { width: 100%; height: 100%; overflow: visible; pointer-events: none; }
polyline { fill: none; stroke: var(--tone); opacity: 0.7; vector-effect: non-scaling-stroke; }
polyline.chosen { stroke: #fff; stroke-width: 2; opacity: 1; }

.place { position: absolute; top: 18%; height: 39%; padding-inline: 2px; container-type: inline-size; }
.place:nth-of-type(even) { top: 61%; }

button {
  display: flex;
  align-items: center;
  justify-content: center;
  gap: 0 4px;
  width: 100%;
  max-width: 190px;
  height: 100%;
  min-height: 0;
  margin-inline: auto;
  padding: 0 2px;
  border: 1px solid var(--tone);
  border-radius: 6px;
  background: #141927;
  color: var(--tone);
  font-size: 0.75rem;
  line-height: 1.1;
  cursor: pointer;
}

button:hover { background: #2a3148; }
button[aria-pressed="true"] { border-color: #fff; background: var(--tone); color: #140a0a; }

@container (max-width: 120px) {
  .name { display: none; }
}

@container (max-width: 56px) {
  button { flex-direction: column; padding: 0; font-size: 0.7rem; }
}
