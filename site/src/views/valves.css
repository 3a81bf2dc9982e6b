.valve {
  display: grid;
  place-content: center;
  flex: none;
  width: var(--valve-size, 38px);
  height: var(--valve-size, 38px);
  min-height: 0;
  padding: 0;
  border: var(--rim, 2px) solid #c3cde0;
  border-radius: 50%;
  background: radial-gradient(circle at 35% 30%, #3a4560, #141927);
  box-shadow: 0 2px 8px #000a;
  color: #fff;
  font: 700 max(var(--valve-size, 38px) * 0.46, 11px) / 1 var(--font-sans);
  cursor: pointer;
  pointer-events: auto;
  touch-action: none;
  transition: scale 0.1s, box-shadow 0.2s;
}

.valve:enabled:hover { scale: 1.1; }
.valve:disabled { opacity: 1; cursor: default; }

.valve[aria-pressed="true"] {
  border-color: #fff;
  background: var(--coolant);
  box-shadow: 0 0 16px 2px var(--coolant);
  color: #04202e;
}

.valve.stuck {
  border: calc(var(--rim, 2px) + 1px) dashed #ffe14d;
  box-shadow: 0 0 0 calc(2 * var(--rim, 2px)) #000b;
}

@media (prefers-reduced-motion: no-preference) {
  .valve.stuck { animation: rattle 0.16s infinite alternate; }
}

@keyframes rattle { from { rotate: -12deg; } to { rotate: 12deg; } }
